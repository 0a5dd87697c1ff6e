// Why what's spare can be eaten. The proof follows three shelves through the later meals: `full`,
// which gave no substitute, `bare`, which gave all that it had, and `real`, which gave some of it.
part of shelf

proof fn each_lot_eaten(lots: [Lot], now: Sitting, wanted: Int) {
  claim every i, lot in lots {
    after_eating(lots, now, wanted)[i] == reduced(lot, now, wanted - edible(lots[..i], now))
  }

  if not lots.is_empty() { each_lot_eaten(lots[..lots.size - 1], now, wanted) }
}

pub proof fn left_after_eating(lots: [Lot], now: Sitting, wanted: Int) {
  require wanted >= 0
  claim edible(after_eating(lots, now, wanted), now) == max(edible(lots, now) - wanted, 0)
  claim if wanted == 0 { after_eating(lots, now, wanted) == lots }

  if not lots.is_empty() { left_after_eating(lots[..lots.size - 1], now, wanted) }
}

pub proof fn eating_adds_nothing(lots: [Lot], now: Sitting, wanted: Int) {
  claim every other: Sitting {
    edible(after_eating(lots, now, wanted), other) <= edible(lots, other)
  }

  if not lots.is_empty() { eating_adds_nothing(lots[..lots.size - 1], now, wanted) }
}

pub proof fn eating_leaves_later_lots(lots: [Lot], now: Sitting, wanted: Int, day: Day) {
  require now.day <= day
  claim still_to_come(after_eating(lots, now, wanted), day) == still_to_come(lots, day)

  if not lots.is_empty() {
    eating_leaves_later_lots(lots[..lots.size - 1], now, wanted, day)
  }
}

proof fn wanting_too_much(lots: [Lot], now: Sitting, wanted: Int, more: Int) {
  require edible(lots, now) <= wanted <= more
  claim after_eating(lots, now, more) == after_eating(lots, now, wanted)

  if not lots.is_empty() { wanting_too_much(lots[..lots.size - 1], now, wanted, more) }
}

pub proof fn eating_twice(lots: [Lot], now: Sitting, first: Int, second: Int) {
  require first >= 0 and second >= 0
  claim after_eating(after_eating(lots, now, first), now, second)
    == after_eating(lots, now, first + second)
  claim edible(after_eating(lots, now, first), now) == max(edible(lots, now) - first, 0)

  if not lots.is_empty() { eating_twice(lots[..lots.size - 1], now, first, second) }
}

pub spec fn is_by_expiry(lots: [Lot]) -> Bool {
  every i in 0..lots.size {
    every j in 0..i { lots[j].expires <= lots[i].expires }
  }
}

// True if `real` is `bare` with up to `slack` units of what it lacks put back, latest expiry first.
spec fn is_restored(full: [Lot], real: [Lot], bare: [Lot], now: Sitting, slack: Int) -> Bool {
  claim if result {
    real.size == full.size and bare.size == full.size and slack >= 0
  }

  if real.size != full.size or bare.size != full.size or slack < 0 { return false }
  if full.is_empty() { return true }
  last = full.size - 1
  put_back = real[last].usable(now) - bare[last].usable(now)
  is_part_of(real[last], full[last], now)
    and is_part_of(bare[last], full[last], now)
    and put_back == min(full[last].usable(now) - bare[last].usable(now), slack)
    and is_restored(full[..last], real[..last], bare[..last], now, slack - put_back)
}

spec fn is_part_of(lot: Lot, whole: Lot, now: Sitting) -> Bool {
  lot.arrives == whole.arrives
    and lot.expires == whole.expires
    and if whole.has_arrived(now) { lot.left <= whole.left } else { lot.left == whole.left }
}

// How much more these meals get from one shelf than from another.
spec fn lead(lots: [Lot], others: [Lot], uses: [Use]) -> Int {
  helpings(lots, uses).sum() - helpings(others, uses).sum()
}

proof fn taking_restores(lots: [Lot], now: Sitting, taken: Int, all: Int) {
  require taken >= 0 and all >= edible(lots, now)
  claim is_restored(
    lots,
    after_eating(lots, now, taken),
    after_eating(lots, now, all),
    now,
    max(edible(lots, now) - taken, 0),
  )

  if not lots.is_empty() { taking_restores(lots[..lots.size - 1], now, taken, all) }
}

proof fn restored_totals(full: [Lot], real: [Lot], bare: [Lot], now: Sitting, slack: Int) {
  require is_restored(full, real, bare, now, slack)
  claim edible(bare, now) <= edible(full, now)
  claim edible(real, now) == min(edible(full, now), edible(bare, now) + slack)

  if full.is_empty() { return }
  last = full.size - 1
  put_back = real[last].usable(now) - bare[last].usable(now)
  restored_totals(full[..last], real[..last], bare[..last], now, slack - put_back)
}

// What was put back expires last, so time takes none of the slack while any of it matters.
proof fn waiting_keeps_restored(
  full: [Lot],
  real: [Lot],
  bare: [Lot],
  now: Sitting,
  next: Sitting,
  slack: Int,
) {
  require is_restored(full, real, bare, now, slack), is_by_expiry(full), not next.is_before(now)
  claim is_restored(full, real, bare, next, slack)

  if full.is_empty() { return }
  last = full.size - 1
  if full[last].expires < next.day {
    expired_is_restored(full, real, bare, now, next, slack, slack)
  } else {
    put_back = real[last].usable(now) - bare[last].usable(now)
    waiting_keeps_restored(full[..last], real[..last], bare[..last], now, next, slack - put_back)
  }
}

proof fn expired_is_restored(
  full: [Lot],
  real: [Lot],
  bare: [Lot],
  now: Sitting,
  next: Sitting,
  slack: Int,
  any_slack: Int,
) {
  require is_restored(full, real, bare, now, slack), not next.is_before(now), any_slack >= 0
  require every lot in full { lot.expires < next.day }
  claim is_restored(full, real, bare, next, any_slack)

  if full.is_empty() { return }
  last = full.size - 1
  put_back = real[last].usable(now) - bare[last].usable(now)
  expired_is_restored(
    full[..last],
    real[..last],
    bare[..last],
    now,
    next,
    slack - put_back,
    any_slack,
  )
}

// A meal takes as much of the slack as it would have gone without on the bare shelf.
proof fn eating_keeps_restored(
  full: [Lot],
  real: [Lot],
  bare: [Lot],
  now: Sitting,
  slack: Int,
  wanted: Int,
) {
  require is_restored(full, real, bare, now, slack), wanted >= 0

  spec lost = min(wanted, edible(full, now)) - min(wanted, edible(bare, now))
  claim is_restored(
    after_eating(full, now, wanted),
    after_eating(real, now, wanted),
    after_eating(bare, now, wanted),
    now,
    max(slack - lost, 0),
  )

  if full.is_empty() { return }
  last = full.size - 1
  put_back = real[last].usable(now) - bare[last].usable(now)
  restored_totals(full[..last], real[..last], bare[..last], now, slack - put_back)
  eating_keeps_restored(full[..last], real[..last], bare[..last], now, slack - put_back, wanted)
}

proof fn restored_helpings(
  full: [Lot],
  real: [Lot],
  bare: [Lot],
  now: Sitting,
  slack: Int,
  uses: [Use],
) {
  require is_restored(full, real, bare, now, slack), is_by_expiry(full), are_in_order(now, uses)
  decreases uses.size
  claim lead(full, bare, uses) >= 0
  claim lead(real, bare, uses) == min(lead(full, bare, uses), slack)
  claim if lead(full, bare, uses) <= slack { helpings(real, uses) == helpings(full, uses) }
  claim lead(full, bare, uses) <= edible(full, now) - edible(bare, now)

  restored_totals(full, real, bare, now, slack)
  use = uses.first() else return
  waiting_keeps_restored(full, real, bare, now, use.at, slack)
  waiting_narrows_the_gap(full, real, bare, now, use.at, slack)
  restored_totals(full, real, bare, use.at, slack)
  eating_keeps_restored(full, real, bare, use.at, slack, use.units)
  each_lot_eaten(full, use.at, use.units)
  left_after_eating(full, use.at, use.units)
  left_after_eating(bare, use.at, use.units)
  lost = min(use.units, edible(full, use.at)) - min(use.units, edible(bare, use.at))
  restored_helpings(
    after_eating(full, use.at, use.units),
    after_eating(real, use.at, use.units),
    after_eating(bare, use.at, use.units),
    use.at,
    max(slack - lost, 0),
    uses[1..],
  )
}

proof fn waiting_narrows_the_gap(
  full: [Lot],
  real: [Lot],
  bare: [Lot],
  now: Sitting,
  next: Sitting,
  slack: Int,
) {
  require is_restored(full, real, bare, now, slack), not next.is_before(now)
  claim edible(full, next) - edible(bare, next) <= edible(full, now) - edible(bare, now)

  if full.is_empty() { return }
  last = full.size - 1
  put_back = real[last].usable(now) - bare[last].usable(now)
  waiting_narrows_the_gap(full[..last], real[..last], bare[..last], now, next, slack - put_back)
}

// The later meals lose nothing until only what they'd miss is left, and then lose unit for unit.
proof fn cost_of_taking(lots: [Lot], now: Sitting, later: [Use], taken: Int) {
  require is_by_expiry(lots), are_in_order(now, later), 0 <= taken <= edible(lots, now)

  spec all = edible(lots, now)
  spec real = after_eating(lots, now, taken)
  spec bare = after_eating(lots, now, all)
  spec spare = all - lead(lots, bare, later)
  claim 0 <= spare <= all
  claim lead(lots, real, later) == max(taken - spare, 0)
  claim if taken <= spare { helpings(real, later) == helpings(lots, later) }

  taking_restores(lots, now, taken, all)
  restored_helpings(lots, real, bare, now, all - taken, later)
}

proof fn eating_skips_first(lots: [Lot], now: Sitting, wanted: Int) {
  require lots.size > 0, lots[0].usable(now) == 0
  claim edible(lots, now) == edible(lots[1..], now)
  claim after_eating(lots, now, wanted) == [lots[0]] + after_eating(lots[1..], now, wanted)

  if lots.size > 1 { eating_skips_first(lots[..lots.size - 1], now, wanted) }
}

proof fn spent_lot_feeds_nobody(lots: [Lot], now: Sitting, uses: [Use]) {
  require lots.size > 0, lots[0].is_spent(now), are_in_order(now, uses)
  decreases uses.size
  claim helpings(lots[1..], uses) == helpings(lots, uses)

  use = uses.first() else return
  eating_skips_first(lots, use.at, use.units)
  spent_lot_feeds_nobody(after_eating(lots, use.at, use.units), use.at, uses[1..])
}
