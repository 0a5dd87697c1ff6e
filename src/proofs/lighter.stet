// Why orders that are enough for the menus and the substitutes together are enough for the menus
// alone. The proof follows a shelf and a fuller twin through heavy meals, and through lighter ones.
part of shelf

// True if these are the same meals, and each of the first needs no more than its twin.
pub spec fn need_no_more(light: [Use], heavy: [Use]) -> Bool {
  light.size == heavy.size
    and every i, use in light { use.at == heavy[i].at and use.units <= heavy[i].units }
}

// A shelf, and the same one with more in some of its lots.
spec data Twins { less: List<Lot>, more: List<Lot> }

spec fn Twins.size(self) -> Int { @less.size }

spec fn Twins.gap(self, now: Sitting) -> Int { edible(@more, now) - edible(@less, now) }

// How much more a meal gets from the fuller shelf.
spec fn Twins.lead(self, now: Sitting, wanted: Int) -> Int {
  min(wanted, edible(@more, now)) - min(wanted, edible(@less, now))
}

spec fn Twins.eaten(self, now: Sitting, wanted: Int) -> Twins {
  Twins { less: after_eating(@less, now, wanted), more: after_eating(@more, now, wanted) }
}

spec fn Twins.first(self, count: Int) -> Twins {
  if 0 <= count <= min(@less.size, @more.size) {
    Twins { less: @less[..count], more: @more[..count] }
  } else {
    self
  }
}

spec fn Twins.last_gap(self, now: Sitting) -> Int {
  (@more.last()?.usable(now) else 0) - (@less.last()?.usable(now) else 0)
}

// True if `light` and `heavy` could be the same twins, after lighter meals and heavier ones.
spec fn are_alike(light: Twins, heavy: Twins, now: Sitting) -> Bool {
  holds_no_more(light.less, light.more)
    and holds_no_more(heavy.less, heavy.more)
    and holds_no_more(heavy.less, light.less)
    and every i, lot in light.less {
      lot.has_arrived(now) or (heavy.less[i] == lot and heavy.more[i] == light.more[i])
    }
}

// True if, from any lot on, the gap between the `light` twins is no more than `slack` above the
// gap between the `heavy` ones.
spec fn is_narrower(light: Twins, heavy: Twins, now: Sitting, slack: Int) -> Bool {
  decreases light.less.size
  claim if result { slack >= 0 }

  if slack < 0 or light.more.size != light.size() { return false }
  if light.size() == 0 { return true }
  last = light.size() - 1
  is_narrower(
    light.first(last),
    heavy.first(last),
    now,
    slack + heavy.last_gap(now) - light.last_gap(now),
  )
}

proof fn twins_start_narrower(twins: Twins, now: Sitting) {
  require holds_no_more(twins.less, twins.more)
  decreases twins.less.size
  claim is_narrower(twins, twins, now, 0)

  if twins.size() > 0 { twins_start_narrower(twins.first(twins.size() - 1), now) }
}

proof fn expired_is_narrower(light: Twins, heavy: Twins, now: Sitting, slack: Int) {
  require holds_no_more(light.less, light.more),
    holds_no_more(heavy.less, heavy.more),
    holds_no_more(heavy.less, light.less)
  require slack >= 0, every lot in light.less { lot.expires < now.day }
  decreases light.less.size
  claim is_narrower(light, heavy, now, slack)

  if light.size() == 0 { return }
  expired_is_narrower(light.first(light.size() - 1), heavy.first(light.size() - 1), now, slack)
}

proof fn waiting_keeps_narrower(
  light: Twins,
  heavy: Twins,
  now: Sitting,
  next: Sitting,
  slack: Int,
) {
  require are_alike(light, heavy, now), is_narrower(light, heavy, now, slack)
  require is_by_expiry(light.less), not next.is_before(now)
  decreases light.less.size
  claim is_narrower(light, heavy, next, slack)

  if light.size() == 0 { return }
  last = light.size() - 1
  if light.less[last].expires < next.day {
    expired_is_narrower(light, heavy, next, slack)
  } else {
    rest = slack + heavy.last_gap(now) - light.last_gap(now)
    waiting_keeps_narrower(light.first(last), heavy.first(last), now, next, rest)
  }
}

// What the heavier meal gains from its fuller shelf, beyond what the lighter one does, is slack.
proof fn eating_keeps_narrower(
  light: Twins,
  heavy: Twins,
  now: Sitting,
  slack: Int,
  few: Int,
  many: Int,
) {
  require are_alike(light, heavy, now), is_narrower(light, heavy, now, slack), 0 <= few <= many
  decreases light.less.size
  claim light.gap(now) <= heavy.gap(now) + slack
  claim is_narrower(
    light.eaten(now, few),
    heavy.eaten(now, many),
    now,
    slack + heavy.lead(now, many) - light.lead(now, few),
  )

  if light.size() == 0 { return }
  last = light.size() - 1
  eating_keeps_no_more(heavy.less, light.less, now, many, few)
  eating_keeps_no_more(heavy.less, heavy.more, now, many, many)
  rest = slack + heavy.last_gap(now) - light.last_gap(now)
  eating_keeps_narrower(light.first(last), heavy.first(last), now, rest, few, many)
  prove light.eaten(now, few).first(last) == light.first(last).eaten(now, few)
  prove heavy.eaten(now, many).first(last) == heavy.first(last).eaten(now, many)
  prove light.eaten(now, few).last_gap(now)
    == light.last_gap(now) - light.lead(now, few) + light.first(last).lead(now, few)
  prove heavy.eaten(now, many).last_gap(now)
    == heavy.last_gap(now) - heavy.lead(now, many) + heavy.first(last).lead(now, many)
}

proof fn narrower_helpings(
  light: Twins,
  heavy: Twins,
  now: Sitting,
  slack: Int,
  few: [Use],
  many: [Use],
) {
  require are_alike(light, heavy, now),
    is_narrower(light, heavy, now, slack),
    is_by_expiry(light.less)
  require need_no_more(few, many), are_in_order(now, many)
  decreases many.size
  claim lead(light.more, light.less, few) <= lead(heavy.more, heavy.less, many) + slack

  use = many.first() else return
  (at, fewer) = (use.at, few[0].units)
  waiting_keeps_narrower(light, heavy, now, at, slack)
  eating_keeps_narrower(light, heavy, at, slack, fewer, use.units)
  prove are_alike(light.eaten(at, fewer), heavy.eaten(at, use.units), at)
      and is_by_expiry(light.eaten(at, fewer).less) by {
    eating_keeps_no_more(light.less, light.more, at, fewer, fewer)
    eating_keeps_no_more(heavy.less, heavy.more, at, use.units, use.units)
    eating_keeps_no_more(heavy.less, light.less, at, use.units, fewer)
    each_lot_eaten(light.less, at, fewer)
    each_lot_eaten(light.more, at, fewer)
    each_lot_eaten(heavy.less, at, use.units)
    each_lot_eaten(heavy.more, at, use.units)
  }

  rest = slack + heavy.lead(at, use.units) - light.lead(at, fewer)
  narrower_helpings(
    light.eaten(at, fewer),
    heavy.eaten(at, use.units),
    at,
    rest,
    few[1..],
    many[1..],
  )
}

// If fuller lots would give some meals no more, they'd give lighter meals no more either.
pub proof fn enough_for_lighter_meals(less: [Lot], more: [Lot], light: [Use], heavy: [Use]) {
  require holds_no_more(less, more),
    is_by_expiry(less),
    need_no_more(light, heavy),
    are_by_time(heavy)
  require helpings(less, heavy).sum() == helpings(more, heavy).sum()
  claim helpings(less, light) == helpings(more, light)

  first = heavy.first() else return
  twins = Twins { less, more }
  twins_start_narrower(twins, first.at)
  narrower_helpings(twins, twins, first.at, 0, light, heavy)
  more_is_no_worse(less, more, light)
}
