// The stock of one item over time. Food is only ever eaten through `Shelf.eat`.
part proofs/shelf, proofs/supply, proofs/lighter

import ./calendar { Day, Sitting }

// A count of an item's whole units, such as grams or tins.
pub type Units = Int where it >= 0

// Food that arrives together and expires together. A row of 0 makes no lot, so one with nothing
// left was eaten.
pub data Lot {
  left: Units,
  arrives: Sitting?,  // The first meal that it can be used for, or none for the opening stock.
  expires: Day,       // The last day on which it can be eaten.
}

pub fn Lot.has_arrived(self, now: Sitting) -> Bool {
  not (@arrives is some(first) and now.is_before(first))
}

// True if a delivery brings it for this very meal, and it hasn't expired on the way.
pub fn Lot.comes_in_date(self, now: Sitting) -> Bool { @arrives == now and now.day <= @expires }

// Returns how much of the lot can be eaten at this meal.
fn Lot.usable(self, now: Sitting) -> Units {
  spec is_on_the_road = @arrives is some(first) and now.is_before(first)
  claim result == if @expires < now.day or is_on_the_road { 0 } else { @left }

  if now.day <= @expires and @has_arrived(now) { @left } else { 0 }
}

pub spec fn edible(lots: [Lot], now: Sitting) -> Int { lots.sum(lot => lot.usable(now)) }

// The lots once a meal has eaten what it can of `wanted`, starting with the first.
pub spec fn after_eating(lots: [Lot], now: Sitting, wanted: Int) -> List<Lot> {
  claim result.size == lots.size

  last = lots.last() else return []
  earlier = lots[..lots.size - 1]
  after_eating(earlier, now, wanted) + [reduced(last, now, wanted - edible(earlier, now))]
}

spec fn reduced(lot: Lot, now: Sitting, wanted: Int) -> Lot {
  Lot { ..lot, left: lot.left - min(max(wanted, 0), lot.usable(now)) }
}

// Where all of an item came from, and where it went.
pub type Balance {
  pub readonly opening: Units,
  pub readonly delivered: Units,
  pub readonly eaten: Units,
  pub readonly spoiled: Units,
  pub readonly left: Units,
}
  claim @opening + @delivered == @eaten + @spoiled + @left

// An expired lot stays in `lots`, where what's left of it is the waste.
pub type Shelf {
  pub readonly lots: List<Lot>,
  pub readonly opening: Units,
  pub readonly delivered: Units,
  pub readonly eaten: Units,
}
  claim @opening + @delivered == @eaten + @lots.sum(lot => lot.left)
  claim every i in 0..@lots.size {
    every j in 0..i { @lots[j].expires <= @lots[i].expires }
  }

pub fn Shelf.new(lots: [Lot]) -> Shelf {
  claim is_permutation(result.lots, lots) and result.eaten == 0
  claim every now: Sitting { edible(result.lots, now) == edible(lots, now) }
  claim every day: Day { still_to_come(result.lots, day) == still_to_come(lots, day) }
  claim result.opening == lots.sum(lot => if lot.arrives is none { lot.left } else { 0 })
  claim result.delivered == lots.sum(lot => if lot.arrives is none { 0 } else { lot.left })

  Shelf {
    lots: lots.sorted_by(lot => lot.expires),
    opening: lots.sum(lot => if lot.arrives is none { lot.left } else { 0 }),
    delivered: lots.sum(lot => if lot.arrives is none { 0 } else { lot.left }),
    eaten: 0,
  }
}

// Returns the balance after the last meal of `day`, by when food that expires that day is waste.
pub fn Shelf.balance(self, day: Day) -> Balance {
  claim result.opening == @opening and result.delivered == @delivered and result.eaten == @eaten
  claim result.left == @lots.sum(lot => if lot.expires > day { lot.left } else { 0 })
  claim result.spoiled == @lots.sum(lot => if lot.expires > day { 0 } else { lot.left })

  Balance {
    opening: @opening,
    delivered: @delivered,
    eaten: @eaten,
    spoiled: @lots.sum(lot => if lot.expires > day { 0 } else { lot.left }),
    left: @lots.sum(lot => if lot.expires > day { lot.left } else { 0 }),
  }
}

pub fn Shelf.on_hand(self, now: Sitting) -> Units { @lots.sum(lot => lot.usable(now)) }

// True if any of these lots came in date after `day`, and by this meal.
spec fn is_restocked(lots: [Lot], day: Day, now: Sitting) -> Bool {
  any lot in lots {
    lot.arrives is some(first) and not now.is_before(first) and day < first.day <= lot.expires
  }
}

spec fn Lot.to_blame(self, lots: [Lot], now: Sitting) -> Int {
  is_waste = @expires < now.day and @has_arrived(now)
  if is_waste and not is_restocked(lots, @expires, now) { @left } else { 0 }
}

// Returns how much has arrived and expired uneaten by this meal, with no delivery since. Older
// waste doesn't explain a shortage, as that delivery could have made up for it.
pub fn Shelf.recent_waste(self, now: Sitting) -> Units {
  claim result == @lots.sum(lot => lot.to_blame(@lots, now))

  // A lot that came in date after another had expired is later on the shelf, so it's seen first.
  var waste = 0, restocked = Int.min_value()
  for at, lot in reverse @lots {
    invariant every day: Day { (day < restocked) == is_restocked(@lots[at..], day, now) }

    // So the lots seen so far have been blamed just as the whole shelf would blame them.
    invariant waste == @lots[at..].sum(done => done.to_blame(@lots, now))

    // The rest expire no later, so they're all older than that delivery.
    if lot.expires < restocked {
      prove is_restocked(@lots[at + 1..], lot.expires, now)
      prove every rest in @lots[..at + 1] { rest.to_blame(@lots, now) == 0 }
      break
    }

    prove not is_restocked(@lots[at + 1..], lot.expires, now)
    if not lot.has_arrived(now) { continue }
    if lot.expires < now.day { waste += lot.left }
    if lot.arrives is some(first) and first.day <= lot.expires {
      restocked = max(restocked, first.day)
    }
  }

  waste
}

// True if this is `before` once a meal has eaten exactly this much of it.
pub spec fn Shelf.has_given(self, before: Shelf, now: Sitting, units: Int) -> Bool {
  0 <= units <= edible(before.lots, now)
    and @lots == after_eating(before.lots, now, units)
    and @eaten == before.eaten + units
    and @opening == before.opening
    and @delivered == before.delivered
}

// Eats as much of `wanted` as there is, oldest expiry first, and returns how much that was.
pub fn Shelf.eat(edit self, now: Sitting, wanted: Units) -> Units {
  claim result == min(wanted, (old @lots).sum(lot => lot.usable(now)))
  claim @lots == after_eating(old @lots, now, wanted)
  claim @has_given(old self, now, result) by {
    if result < wanted { wanting_too_much(old @lots, now, result, wanted) }
  }

  // What's eaten is exactly what leaves the lots, and no lot grows or changes its dates.
  claim @lots.sum(lot => lot.left) == (old @lots).sum(lot => lot.left) - result
  claim @lots.size == old @lots.size
  claim every i, lot in old @lots {
    @lots[i].left <= lot.left
      and @lots[i].arrives == lot.arrives
      and @lots[i].expires == lot.expires
  }

  // Food that has expired, or is still on the road, isn't touched.
  claim every i, lot in old @lots {
    if lot.expires < now.day or (lot.arrives is some(first) and now.is_before(first)) {
      @lots[i].left == lot.left
    }
  }

  // A lot is only used once all that's fit to eat and expires sooner is gone.
  claim every i, lot in old @lots {
    if @lots[i].left < lot.left {
      every other in @lots {
        if other.expires < lot.expires { other.usable(now) == 0 }
      }
    }
  }

  eaten = eat_from(edit @lots, now, wanted)
  @eaten += eaten
  eaten
}

// Eats as much of `wanted` as there is, from the first lot on, and returns how much that was.
fn eat_from(edit lots: List<Lot>, now: Sitting, wanted: Units) -> Units {
  claim result == min(wanted, edible(old lots, now))
  claim lots == after_eating(old lots, now, wanted) by { each_lot_eaten(old lots, now, wanted) }

  var missing = wanted
  for at, edit lot in lots {
    // It only moves on from a lot once that has nothing fit to eat.
    invariant missing == 0 or every i in 0..at { lots[i].usable(now) == 0 }
    invariant missing == max(wanted - edible((old lots)[..at], now), 0)
    invariant every i in 0..at {
      lots[i] == reduced((old lots)[i], now, wanted - edible((old lots)[..i], now))
    }

    if missing == 0 { break }
    used = min(missing, lot.usable(now))
    lot.left -= used
    missing -= used
  }

  wanted - missing
}

// Puts off a lot that hasn't arrived, until a later meal, or for good if that's none.
pub fn Shelf.postpone(edit self, expected: Lot, until: Sitting?) {
  claim @opening == old @opening and @eaten == old @eaten
  claim @delivered == old @delivered - if until is none { expected.left } else { 0 }

  // One such lot changes, and only in when it comes.
  claim (old @lots).find(expected) is some(at)
    and @lots
      == if until is none {
        (old @lots).without(at)
      } else {
        (old @lots).with_item_at(at, Lot { ..expected, arrives: until })
      }

  // Its food is on hand from then until its own expiry date, and at no other meal.
  claim every now: Sitting {
    edible(@lots, now)
      == edible(old @lots, now)
        - expected.usable(now)
        + if until is some(first) and not now.is_before(first) and now.day <= expected.expires {
          expected.left
        } else {
          0
        }
  }

  claim every day: Day {
    still_to_come(@lots, day)
      == still_to_come(old @lots, day)
        - (if expected.comes_after(day) { expected.left } else { 0 })
        + if until is some(first) and first.day > day { expected.left } else { 0 }
  }

  at = @lots.find(expected) else panic("a lot is on the shelf, untouched, until it arrives")
  if until is none {
    @lots.remove(at)
    @delivered -= expected.left
  } else {
    @lots[at].arrives = until
  }
}

// Forgets the lots that come after `day`, which are then neither delivered, spoiled nor left.
pub fn Shelf.drop_after(edit self, day: Day) {
  claim @opening == old @opening and @eaten == old @eaten and @delivered == (old self).received(day)
  claim @lots == (old @lots).filter(lot => not lot.comes_after(day))

  @delivered -= @lots.sum(lot => if lot.comes_after(day) { lot.left } else { 0 })
  @lots.retain(lot => not lot.comes_after(day))
}

// How much of what's on order has come by the end of `day`.
pub spec fn Shelf.received(self, day: Day) -> Int { @delivered - still_to_come(@lots, day) }

pub spec fn still_to_come(lots: [Lot], day: Day) -> Int {
  lots.sum(lot => if lot.comes_after(day) { lot.left } else { 0 })
}

fn Lot.comes_after(self, day: Day) -> Bool { @arrives is some(first) and first.day > day }

// How much of an item is on the menu for one meal.
pub data Use { at: Sitting, units: Units }

// What each of these meals would get, in turn.
pub spec fn helpings(lots: [Lot], uses: [Use]) -> List<Int> {
  decreases uses.size

  use = uses.first() else return []
  [min(use.units, edible(lots, use.at))]
    + helpings(after_eating(lots, use.at, use.units), uses[1..])
}

// Two uses may be for the same meal, as when an item is on the menu and also stands in for another.
pub spec fn are_by_time(uses: [Use]) -> Bool {
  every i in 0..uses.size {
    every j in 0..i { not uses[i].at.is_before(uses[j].at) }
  }
}

// Returns what each of these meals would get from lots that are in order of expiry.
pub fn try_serving(take lots: List<Lot>, uses: [Use]) -> List<Units> {
  proved require are_by_time(uses)
  claim result == helpings(old lots, uses)

  var served = List<Units>()
  for done, use in uses {
    invariant served + helpings(lots, uses[done..]) == helpings(old lots, uses)

    prove are_in_order(use.at, uses[done..])
    drop_spent(edit lots, use.at)
    served.push(eat_from(edit lots, use.at, use.units))
  }

  served
}

// True if eating this much now, or less, leaves each later meal with just what it would have had.
pub spec fn can_spare(lots: [Lot], now: Sitting, later: [Use], units: Int) -> Bool {
  every taken in 0..=units {
    helpings(after_eating(lots, now, taken), later) == helpings(lots, later)
  }
}

// True if this is all that's on hand, or else eating one more unit now would cost a later meal.
pub spec fn is_all_there_is_to_spare(lots: [Lot], now: Sitting, later: [Use], units: Int) -> Bool {
  units >= edible(lots, now)
    or helpings(after_eating(lots, now, units + 1), later).sum() < helpings(lots, later).sum()
}

pub spec fn are_in_order(now: Sitting, uses: [Use]) -> Bool {
  every i, use in uses {
    not use.at.is_before(if i == 0 { now } else { uses[i - 1].at })
  }
}

// Returns the most that can be eaten now without any of the later meals getting less. That's what
// is on hand, less what those meals would lose if all of it were gone. So it counts food that would
// spoil before they come, and food that a delivery will replace in time.
pub fn Shelf.spare(self, now: Sitting, later: [Use]) -> Units {
  proved require are_in_order(now, later)
  claim result <= edible(@lots, now)

  claim can_spare(@lots, now, later, result) by {
    prove every taken in 0..=result {
      helpings(after_eating(@lots, now, taken), later) == helpings(@lots, later)
    } by {
      cost_of_taking(@lots, now, later, taken)
    }
  }

  // Nothing is kept back that no meal would miss.
  claim is_all_there_is_to_spare(@lots, now, later, result) by {
    if result < edible(@lots, now) { cost_of_taking(@lots, now, later, result + 1) }
  }

  on_hand = @on_hand(now)
  proof taking_restores(@lots, now, on_hand, on_hand)
  proof cost_of_taking(@lots, now, later, 0)
  if on_hand == 0 { return 0 }

  var kept = copy @lots, emptied = copy @lots, lost = 0
  _ = eat_from(edit emptied, now, on_hand)
  spec loss = lead(kept, emptied, later)
  for at, use in later {
    invariant lost + lead(kept, emptied, later[at..]) == loss

    // This runs for each later meal of each shortfall, so it can't afford to look at every lot.
    lots_before = kept.size
    drop_spent(edit kept, use.at)
    drop_spent(edit emptied, use.at)
    prove are_in_order(use.at, later[at..])
    prove lost + lead(kept, emptied, later[at..]) == loss

    // Equal shelves serve the remaining meals alike. It's enough to compare them when a lot goes.
    if kept.size < lots_before and kept == emptied { break }
    lost += eat_from(edit kept, use.at, use.units) - eat_from(edit emptied, use.at, use.units)
  }

  prove lost == loss
  on_hand - lost
}

// Drops the lots at the front that are used up or have expired, which no later meal could draw on.
fn drop_spent(edit lots: List<Lot>, now: Sitting) {
  claim every uses: [Use] {
    if are_in_order(now, uses) { helpings(lots, uses) == helpings(old lots, uses) }
  }

  while lots.first() is some(lot) and lot.is_spent(now) {
    prove every uses: [Use] {
      if are_in_order(now, uses) { helpings(lots[1..], uses) == helpings(lots, uses) }
    } by {
      if are_in_order(now, uses) { spent_lot_feeds_nobody(lots, now, uses) }
    }

    lots.remove(0)
  }
}

fn Lot.is_spent(self, now: Sitting) -> Bool { @left == 0 or @expires < now.day }
