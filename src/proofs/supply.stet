// How what the meals get depends on what the lots hold. This is why an order can be worked out
// without a search.
part of shelf

// True if these are the same lots, and each of the first holds no more than its twin.
pub spec fn holds_no_more(less: [Lot], more: [Lot]) -> Bool {
  less.size == more.size and every i, lot in less {
    lot.arrives == more[i].arrives and lot.expires == more[i].expires and lot.left <= more[i].left
  }
}

proof fn eating_keeps_no_more(less: [Lot], more: [Lot], now: Sitting, wanted: Int, fewer: Int) {
  require holds_no_more(less, more), fewer <= wanted
  claim edible(less, now) <= edible(more, now)
  claim holds_no_more(after_eating(less, now, wanted), after_eating(more, now, fewer))

  if less.is_empty() { return }
  eating_keeps_no_more(less[..less.size - 1], more[..more.size - 1], now, wanted, fewer)
}

// No meal gets less from fuller lots. So if the meals get the same in all, each gets the same.
pub proof fn more_is_no_worse(less: [Lot], more: [Lot], uses: [Use]) {
  require holds_no_more(less, more)
  decreases uses.size
  claim lead(more, less, uses) >= 0
  claim if lead(more, less, uses) == 0 { helpings(less, uses) == helpings(more, uses) }

  use = uses.first() else return
  eating_keeps_no_more(less, more, use.at, use.units, use.units)
  more_is_no_worse(
    after_eating(less, use.at, use.units),
    after_eating(more, use.at, use.units),
    uses[1..],
  )
}

// True if the shelves differ only in one lot, which is empty in `bare` and no fuller in `real` than
// in `full`.
pub spec fn differ_in(at: Int, full: [Lot], real: [Lot], bare: [Lot]) -> Bool {
  holds_no_more(real, full) and holds_no_more(bare, full) and every i, lot in full {
    if i == at { bare[i].left == 0 } else { real[i] == lot and bare[i] == lot }
  }
}

proof fn one_lot_is_restored(
  at: Int,
  full: [Lot],
  real: [Lot],
  bare: [Lot],
  now: Sitting,
  slack: Int,
) {
  require differ_in(at, full, real, bare), at >= 0, slack >= 0
  require if at < full.size { full[at].has_arrived(now) and real[at].left == slack }
  claim is_restored(full, real, bare, now, slack)

  if full.is_empty() { return }
  last = full.size - 1
  put_back = real[last].usable(now) - bare[last].usable(now)
  one_lot_is_restored(at, full[..last], real[..last], bare[..last], now, slack - put_back)
}

proof fn eating_before_arrival(
  at: Int,
  full: [Lot],
  real: [Lot],
  bare: [Lot],
  now: Sitting,
  wanted: Int,
) {
  require differ_in(at, full, real, bare), at >= 0
  require if at < full.size { not full[at].has_arrived(now) }
  claim edible(real, now) == edible(full, now) and edible(bare, now) == edible(full, now)
  claim differ_in(
    at,
    after_eating(full, now, wanted),
    after_eating(real, now, wanted),
    after_eating(bare, now, wanted),
  )
  claim if at < full.size { after_eating(real, now, wanted)[at] == real[at] }

  if full.is_empty() { return }
  last = full.size - 1
  eating_before_arrival(at, full[..last], real[..last], bare[..last], now, wanted)
}

// Each unit in a lot gives the meals one more unit, until they get all that a full one would give.
pub proof fn worth_of_one_lot(at: Int, full: [Lot], real: [Lot], bare: [Lot], uses: [Use]) {
  require 0 <= at < full.size, differ_in(at, full, real, bare)
  require is_by_expiry(full), are_by_time(uses)
  decreases uses.size
  claim lead(real, bare, uses) == min(lead(full, bare, uses), real[at].left)

  use = uses.first() else return
  if full[at].has_arrived(use.at) {
    one_lot_is_restored(at, full, real, bare, use.at, real[at].left)
    restored_helpings(full, real, bare, use.at, real[at].left, uses)
  } else {
    eating_before_arrival(at, full, real, bare, use.at, use.units)
    each_lot_eaten(full, use.at, use.units)
    worth_of_one_lot(
      at,
      after_eating(full, use.at, use.units),
      after_eating(real, use.at, use.units),
      after_eating(bare, use.at, use.units),
      uses[1..],
    )
  }
}

// True if no lot arrives or expires between these meals.
pub spec fn is_lull(lots: [Lot], now: Sitting, next: Sitting) -> Bool {
  every lot in lots {
    lot.has_arrived(now) == lot.has_arrived(next)
      and (lot.expires < now.day) == (lot.expires < next.day)
  }
}

proof fn eating_in_a_lull(lots: [Lot], now: Sitting, next: Sitting, wanted: Int) {
  require is_lull(lots, now, next)
  claim edible(lots, now) == edible(lots, next)
  claim after_eating(lots, now, wanted) == after_eating(lots, next, wanted)

  if not lots.is_empty() { eating_in_a_lull(lots[..lots.size - 1], now, next, wanted) }
}

// Two meals in a lull get as much as one that needs what they both do. So does every other meal.
pub proof fn meals_add_up(lots: [Lot], apart: [Use], joined: [Use], at: Int) {
  require 0 <= at < joined.size, apart.size == joined.size + 1
  require joined[..at] == apart[..at], joined[at + 1..] == apart[at + 2..]
  require joined[at].at == apart[at].at, joined[at].units == apart[at].units + apart[at + 1].units
  require is_lull(lots, apart[at].at, apart[at + 1].at)
  decreases at
  claim helpings(lots, joined).sum() == helpings(lots, apart).sum()

  use = apart[0]
  rest = after_eating(lots, use.at, use.units)
  each_lot_eaten(lots, use.at, use.units)
  if at > 0 {
    meals_add_up(rest, apart[1..], joined[1..], at - 1)
  } else {
    eating_in_a_lull(rest, use.at, apart[1].at, apart[1].units)
    eating_twice(lots, use.at, use.units, apart[1].units)
  }
}
