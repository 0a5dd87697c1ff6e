// Settles the open rows of one item. A row is known by its position among all of the item's rows of
// stock and orders, which are in order of expiry.
part proofs/sizing

import ./calendar { Day, Sitting }
import ./camp { Count, PositiveCount }
import ./shelf { Lot, Units, Use }

// What an open row holds until it's settled.
pub const unlimited: Units = Int.max_value()

// When a row's food can be eaten. The fields are those of a Lot.
pub data Window { arrives: Sitting?, expires: Day }

// One way that the deliveries may go, all on time or with one late, as this item sees it. It has a
// window for each row, and the needs in order.
pub data Timetable { windows: List<Window>, needs: List<Use> }

// An open row would have to hold more than a Count does.
pub data TooLarge { row: Size }

// True if it has this many rows, and they and its needs are in order.
pub spec fn Timetable.is_for(self, rows: Int) -> Bool {
  @windows.size == rows and shelf.are_by_time(@needs) and every i in 0..@windows.size {
    every j in 0..i { @windows[j].expires <= @windows[i].expires }
  }
}

spec fn Timetable.lots(self, units: [Units]) -> List<Lot> {
  claim result.size == @windows.size
  claim every row, lot in result {
    lot.left == (units.get(row) else 0)
      and lot.arrives == @windows[row].arrives
      and lot.expires == @windows[row].expires
  }

  range_list(0, @windows.size).map(row => Lot {
    left: units.get(row) else 0,
    arrives: @windows[row].arrives,
    expires: @windows[row].expires,
  })
}

// What each need gets by the kitchen's own rules, if the rows hold these units.
spec fn Timetable.helpings(self, units: [Units]) -> List<Int> {
  shelf.helpings(@lots(units), @needs)
}

spec fn Timetable.met(self, units: [Units]) -> Int { @helpings(units).sum() }

spec fn are_no_larger(less: [Units], more: [Units]) -> Bool {
  less.size == more.size and every row, units in less { units <= more[row] }
}

// Returns what each need gets, if the rows hold these units.
pub fn Timetable.serve(self, units: [Units]) -> List<Units> {
  proved require @is_for(units.size)
  claim result == @helpings(units)

  lots = List.filled_by(@windows.size, row => Lot {
    left: units[row],
    arrives: @windows[row].arrives,
    expires: @windows[row].expires,
  })

  shelf.try_serving(lots, @needs)
}

// Returns a timetable that meets as much in all, whatever the rows hold, and is far quicker to
// serve. Its needs are added together for as long as no food arrives or expires.
fn Timetable.shortened(self) -> Timetable {
  proved require @is_for(@windows.size)
  claim result.is_for(@windows.size)
  claim every units: [Units] { result.met(units) == @met(units) }

  var needs = List<Use>(), lull = Lull {}
  for done, use in @needs {
    invariant shelf.are_by_time(needs + @needs[done..])
    invariant if needs.last() is some(last) { lull.follows(@windows, last.at) }
    invariant every units: [Units] {
      shelf.helpings(@lots(units), needs + @needs[done..]).sum() == @met(units)
    }

    spec apart = needs + @needs[done..]
    if not needs.is_empty() and lull.lasts_until(use.at) {
      needs[needs.size - 1].units += use.units
      prove every units: [Units] {
        shelf.helpings(@lots(units), needs + @needs[done + 1..]).sum() == @met(units)
      } by {
        shelf.meals_add_up(@lots(units), apart, needs + @needs[done + 1..], needs.size - 1)
      }
    } else {
      needs.push(use)
      lull = Lull.after(@windows, use.at)
    }
  }

  Timetable { windows: @windows, needs }
}

// A stretch of meals, which ends when food next arrives or expires.
data Lull { next_arrival: Sitting? = none, next_expiry: Day = calendar.no_expiry }

// True if nothing arrives or expires from `now` until the lull ends.
spec fn Lull.follows(self, windows: [Window], now: Sitting) -> Bool {
  every window in windows {
    (window.expires < now.day or @next_expiry <= window.expires)
      and if window.arrives is some(first) and now.is_before(first) {
        not @is_before_arrival(first)
      }
  }
}

fn Lull.after(windows: [Window], now: Sitting) -> Lull {
  claim result.follows(windows, now)

  var lull = Lull {}
  for window in windows {
    if window.arrives is some(first) and now.is_before(first) and lull.is_before_arrival(first) {
      lull.next_arrival = first
    }

    if now.day <= window.expires { lull.next_expiry = min(lull.next_expiry, window.expires) }
  }

  lull
}

fn Lull.is_before_arrival(self, at: Sitting) -> Bool {
  not (@next_arrival is some(first) and not at.is_before(first))
}

fn Lull.lasts_until(self, at: Sitting) -> Bool { @is_before_arrival(at) and at.day <= @next_expiry }

// Returns what each row holds, once each of the `open` ones in turn is cut from unlimited to the
// fewest whole packs that meet as much of the needs in every timetable.
pub fn settle(
  timetables: [Timetable],
  given: [Units],
  open: [Size],
  pack: PositiveCount,
) -> List<Units> {
  proved require every timetable in timetables { timetable.is_for(given.size) }
  proved require every at, row in open {
    row < given.size and given[row] == unlimited and not open[..at].has(row)
  }

  // Only the open rows change, and they hold whole packs.
  claim if succeeds { is_settled(result, given, open, pack) }

  // In every timetable, each need gets just what it would if the open rows were unlimited.
  claim if succeeds {
    every timetable in timetables { timetable.helpings(result) == timetable.helpings(given) }
  }

  // So it does if any of the needs are lowered, as they are by leaving substitutes aside. No
  // quantities in between would do better.
  claim if succeeds {
    every timetable in timetables { timetable.gains_nothing(result, given) }
  }

  claim if succeeds {
    every row in open { is_all_needed(timetables, given, result, row, pack) }
  }

  var units = copy given
  short = timetables.map(timetable => timetable.shortened())
  most = short.map(timetable => timetable.serve(units).sum())
  prove every at, timetable in timetables { most[at] == timetable.met(given) }
  for done, row in open {
    invariant is_settled(units, given, open[..done], pack)
    invariant every timetable in timetables { timetable.met(units) == timetable.met(given) }
    invariant every earlier in open[..done] {
      is_all_needed(timetables, given, units, earlier, pack)
    }

    // Each unit in a row meets one more unit of need, until more would do no good. So the row has
    // to hold just what would be lost without it, and there's no need to search.
    spec before = units
    units[row] = 0
    lost = largest_loss(short, most, units)
    prove every at, timetable in timetables { short[at].met(units) == timetable.met(units) }
    units[row] = Count.of(lost.round_up(pack)) else fail TooLarge { row }
    prove units == before.with_item_at(row, units[row])
    prove every timetable in timetables { timetable.met(units) == timetable.met(given) } by {
      worth_of_one_row(timetable, before, row, units[row])
    }

    prove is_all_needed(timetables, given, units, row, pack) by {
      if units[row] > 0 {
        prove every timetable in timetables {
          timetable.met(units.with_item_at(row, units[row] - pack))
            <= timetable.met(before.with_item_at(row, 0)) + units[row] - pack
        } by {
          worth_of_one_row(timetable, before, row, units[row] - pack)
        }
      }
    }

    prove every earlier in open[..done] {
      is_all_needed(timetables, given, units, earlier, pack)
    } by {
      still_needed(timetables, given, before, units, earlier, pack)
    }
  }

  prove every timetable in timetables {
    timetable.helpings(units) == timetable.helpings(given) and timetable.gains_nothing(units, given)
  } by {
    lighter_needs(timetable, units, given)
    fuller_rows(timetable, units, given)
  }

  units
}

// Returns the furthest that these units fall below the `most` that a timetable could meet.
fn largest_loss(timetables: [Timetable], most: [Int], units: [Units]) -> Units {
  proved require every timetable in timetables { timetable.is_for(units.size) }
  claim every at, timetable in timetables { most[at] - timetable.met(units) <= result }
  claim result == 0
    or any at in 0..timetables.size { most[at] - timetables[at].met(units) == result }

  var lost = 0
  for at, timetable in timetables { lost = max(lost, most[at] - timetable.serve(units).sum()) }
  lost
}

// True if no rows from `units` up to `given` would give any need more than `units` does, however
// far the needs were lowered.
spec fn Timetable.gains_nothing(self, units: [Units], given: [Units]) -> Bool {
  every larger: [Units] {
    every lighter: [Use] {
      if are_no_larger(units, larger)
          and are_no_larger(larger, given)
          and shelf.need_no_more(lighter, @needs) {
        shelf.helpings(@lots(units), lighter) == shelf.helpings(@lots(larger), lighter)
      }
    }
  }
}

// True if `units` is `given` with whole packs in the `open` rows, and nothing else changed.
pub spec fn is_settled(units: [Units], given: [Units], open: [Size], pack: PositiveCount) -> Bool {
  units.size == given.size and every row, held in units {
    if open.has(row) { held % pack == 0 and held <= camp.max_count } else { held == given[row] }
  }
}

// True if the row is empty, or with one pack fewer it would meet less of the needs in some
// timetable than the rows as they were given.
spec fn is_all_needed(
  timetables: [Timetable],
  given: [Units],
  units: [Units],
  row: Size,
  pack: PositiveCount,
) -> Bool {
  units.get(row) is some(held)
    and (held == 0
      or (held >= pack and any timetable in timetables {
        timetable.met(units.with_item_at(row, held - pack)) < timetable.met(given)
      }))
}
