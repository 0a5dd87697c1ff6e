// Settles the open rows of one item. A row is known by its position among all of the item's rows of
// stock and orders, which are in order of expiry.
import ./calendar { Day, Sitting }
import ./camp { Count, PositiveCount }
import ./shelf { Lot, Units, Use }

// What an open row holds until it's settled.
pub const unlimited: Units = Int.max_value()

// When a row's food can be eaten. The fields are those of a Lot.
pub data Window { arrives: Sitting?, expires: Day }

// One way that the deliveries may go. It has a window for each row, and the needs in order.
pub data Timetable { windows: List<Window>, needs: List<Use> }

// An open row would have to hold more than a Count does.
pub data TooLarge { row: Size }

// Returns what each need gets, if the rows hold these units.
pub fn Timetable.serve(self, units: [Units]) -> List<Units> {
  lots = List.filled_by(@windows.size, row => Lot {
    left: units[row],
    arrives: @windows[row].arrives,
    expires: @windows[row].expires,
  })

  shelf.try_serving(lots, @needs)
}

// Returns a timetable that meets as much in all, whatever the rows hold, and is far quicker to
// serve. Its needs are added together for as long as no food arrives or expires.
fn Timetable.shortened(self) -> Timetable {
  var needs = List<Use>(), lull = Lull {}
  for use in @needs {
    if not needs.is_empty() and lull.lasts_until(use.at) {
      needs[needs.size - 1].units += use.units
    } else {
      needs.push(use)
      lull = Lull.after(@windows, use.at)
    }
  }

  Timetable { windows: @windows, needs }
}

// A stretch of meals, which ends when food next arrives or expires.
data Lull { next_arrival: Sitting? = none, next_expiry: Day = calendar.no_expiry }

fn Lull.after(windows: [Window], now: Sitting) -> Lull {
  var lull = Lull {}
  for window in windows {
    if window.arrives is some(first) and now.is_before(first) and lull.is_before_arrival(first) {
      lull.next_arrival = first
    }

    if now.day <= window.expires { lull.next_expiry = min(lull.next_expiry, window.expires) }
  }

  lull
}

fn Lull.is_before_arrival(self, at: Sitting) -> Bool {
  not (@next_arrival is some(first) and not at.is_before(first))
}

fn Lull.lasts_until(self, at: Sitting) -> Bool { @is_before_arrival(at) and at.day <= @next_expiry }

// Returns what each row holds, once each of the `open` ones in turn is cut from unlimited to the
// fewest whole packs that meet as much of the needs in every timetable.
pub fn settle(
  timetables: [Timetable],
  given: [Units],
  open: [Size],
  pack: PositiveCount,
) -> List<Units> {
  var units = copy given
  short = timetables.map(timetable => timetable.shortened())
  most = short.map(timetable => timetable.serve(units).sum())
  for row in open {
    // Each unit in a row meets one more unit of need, until more would do no good. So the row has
    // to hold just what would be lost without it, and there's no need to search.
    units[row] = 0
    var lost = 0
    for at, timetable in short { lost = max(lost, most[at] - timetable.serve(units).sum()) }
    units[row] = Count.of(lost.round_up(pack)) else fail TooLarge { row }
  }

  units
}
