// Follows an item's needs at one meal through the sources and choices that `sharing` works with.
part of kitchen

// True if an item is listed as short exactly when less of it was eaten than was wanted.
spec fn is_noted(
  short_needs: [Need],
  served: Map<ItemId, Units>,
  item: ItemId,
  wanted: Int,
  eaten: Int,
) -> Bool {
  if eaten < wanted {
    served.get(item) is some(units) and units == eaten and needed(short_needs, item) == wanted
  } else {
    not served.has(item) and needed(short_needs, item) == 0
  }
}

spec fn are_sources(sources: [Source], needs: [Need], offers: [Substitute]) -> Bool {
  sources.size == offers.size + needs.size and every at, source in sources {
    source
      == if at < offers.size {
        Source { pool: offers[at].substitute, rate: offers[at].rate }
      } else {
        Source { pool: needs[at - offers.size].item }
      }
  }
}

spec fn is_allowed(choice: Choice, needs: [Need], offers: [Substitute]) -> Bool {
  choice.need < needs.size
    and if choice.source < offers.size {
      can_feed(offers[choice.source], needs[choice.need])
    } else {
      choice.source == offers.size + choice.need
    }
}

spec fn prefers_real_thing(choices: [Choice], offers: [Substitute], need: Int) -> Bool {
  choices.find_where(choice => choice.need == need) is some(first)
    and choices[first].source == offers.size + need
}

spec fn lacking(needs: [Need], missing: [Units], item: Int) -> Int {
  range_list(0, needs.size)
    .sum(at => if needs[at].item == item { missing.get(at) else 0 } else { 0 })
}

// How much of an item's needs is covered: in all, by substitutes, and by the real thing.
spec fn for_item(needs: [Need], choices: [Choice], covered: [Count], item: Int) -> Int {
  sharing.total(
    choices,
    covered,
    choice => needs.get(choice.need) is some(need) and need.item == item,
  )
}

spec fn by_offers(offers: [Substitute], choices: [Choice], covered: [Count], item: Int) -> Int {
  sharing.total(
    choices,
    covered,
    choice => offers.get(choice.source) is some(rule) and rule.item == item,
  )
}

spec fn by_itself(
  needs: [Need],
  offers: [Substitute],
  choices: [Choice],
  covered: [Count],
  item: Int,
) -> Int {
  sharing.total(
    choices,
    covered,
    choice => choice.source >= offers.size
      and needs.get(choice.need) is some(need)
      and need.item == item,
  )
}

proof fn covered_two_ways(
  needs: [Need],
  offers: [Substitute],
  choices: [Choice],
  covered: [Count],
  item: Int,
) {
  require every choice in choices { is_allowed(choice, needs, offers) }
  claim for_item(needs, choices, covered, item)
    == by_offers(offers, choices, covered, item) + by_itself(needs, offers, choices, covered, item)
}

// An item that isn't offered as a substitute goes to its own needs alone, which all prefer it.
proof fn short_pool(
  needs: [Need],
  offers: [Substitute],
  sources: [Source],
  choices: [Choice],
  covered: [Count],
  wanted: [Count],
  item: Int,
) {
  require are_sources(sources, needs, offers), wanted == needs.map(need => need.units)
  require every choice in choices { is_allowed(choice, needs, offers) }
  require every need in 0..needs.size { prefers_real_thing(choices, offers, need) }
  require every rule in offers { rule.substitute != item }
  claim sharing.is_one_for_one(sources, item)
  claim sharing.first_call(wanted, sources, choices, item) == needed(needs, item)
  claim sharing.from_pool(sources, choices, covered, item)
    == by_itself(needs, offers, choices, covered, item)

  prove every at, need in needs {
    sharing.prefers(sources, choices, at, item) == (need.item == item)
  }
}

// How much of an item the offers use as a substitute.
spec fn offers_cost(offers: [Substitute], choices: [Choice], covered: [Count], item: Int) -> Int {
  range_list(0, offers.size).sum(at => offer_cost(offers, choices, covered, at, item))
}

spec fn offer_cost(
  offers: [Substitute],
  choices: [Choice],
  covered: [Count],
  at: Int,
  item: Int,
) -> Int {
  rule = offers.get(at) else return 0
  if rule.substitute == item {
    rule.rate.exact_cost(sharing.from_source(choices, covered, at))
  } else {
    0
  }
}

proof fn offers_are_drawn(
  needs: [Need],
  offers: [Substitute],
  sources: [Source],
  choices: [Choice],
  covered: [Count],
  item: Int,
) {
  require are_sources(sources, needs, offers)
  claim offers_cost(offers, choices, covered, item)
    <= sharing.drawn(sources, choices, covered, item)

  prove every at in 0..sources.size { sharing.drawn_by(sources, choices, covered, at, item) >= 0 }
  prove every at in 0..offers.size {
    sharing.drawn_by(sources, choices, covered, at, item)
      == offer_cost(offers, choices, covered, at, item)
  }

  prove offers_cost(offers, choices, covered, item)
    == range_list(0, offers.size).sum(at => sharing.drawn_by(sources, choices, covered, at, item))
}

proof fn next_choice(offers: [Substitute], choices: [Choice], covered: [Count], at: Size) {
  require at < choices.size

  spec before = choices[..at]
  spec after = choices[..at + 1]
  spec source = choices[at].source
  claim every other in 0..offers.size {
    sharing.from_source(after, covered, other)
      == sharing.from_source(before, covered, other)
        + if other == source { covered.get(at) else 0 } else { 0 }
  }

  claim every item: ItemId {
    offers_cost(offers, after, covered, item) - offer_cost(offers, after, covered, source, item)
      == offers_cost(offers, before, covered, item)
        - offer_cost(offers, before, covered, source, item)
  } by {
    prove every other in 0..offers.size {
      other == source
        or offer_cost(offers, after, covered, other, item)
          == offer_cost(offers, before, covered, other, item)
    }

    if source < offers.size {
      sum_differs_at(
        range_list(0, offers.size),
        source,
        other => offer_cost(offers, after, covered, other, item),
        other => offer_cost(offers, before, covered, other, item),
      )
    }
  }
}

// How many of the offers that equal this rule have a swap.
spec fn offers_taken(offers: [Substitute], swaps: Map<Size, Swap>, rule: Substitute) -> Int {
  claim result <= offers.count(row => row == rule)

  last = offers.last() else return 0
  is_taken = last == rule and Size.of(offers.size - 1) is some(source) and swaps.has(source)
  offers_taken(offers[..offers.size - 1], swaps, rule) + if is_taken { 1 } else { 0 }
}

proof fn one_more_taken(
  offers: [Substitute],
  before: Map<Size, Swap>,
  after: Map<Size, Swap>,
  source: Size,
) {
  require every other: Size { after.has(other) == (before.has(other) or other == source) }
  claim every rule: Substitute {
    offers_taken(offers, after, rule)
      == offers_taken(offers, before, rule)
        + if offers.get(source) == rule and not before.has(source) { 1 } else { 0 }
  }

  if not offers.is_empty() {
    one_more_taken(offers[..offers.size - 1], before, after, source)
  }
}

// True if each of these rows that could feed one of the needs has been offered in full.
spec fn Kitchen.has_offered(
  self,
  rows: [Substitute],
  needs: [Need],
  now: Sitting,
  served: Map<ItemId, Units>,
  offered: Set<ItemId>,
  offers: [Substitute],
  pools: [Units],
) -> Bool {
  every rule in rows {
    if not served.has(rule.substitute) and needs.any(need => can_feed(rule, need)) {
      offered.has(rule.substitute) and @is_offered_in_full(rule, now, offers, pools)
    }
  }
}
