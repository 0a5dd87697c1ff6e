// Serves one meal: first with what's on the menu, and then with substitutes for what's missing.
part proofs/kitchen

import ./calendar { Sitting }
import ./camp { Count, DietId, ItemId, Substitute }
import ./demand { Need, Service, needed }
import ./sharing { Choice, Source }
import ./shelf { Shelf, Units, Use, after_eating, edible, helpings }

pub data Shortage {
  at: Sitting,
  item: ItemId,
  units: Units,         // What's still missing after any substitutes.
  diets: List<DietId>,  // Who goes without.
  spoiled: Units,       // How much of the item had expired uneaten since it was last restocked.
}

// All that one row of the substitutes sheet stands in for at one meal.
pub type Swap {
  pub readonly at: Sitting,
  pub readonly rule: Substitute,
  pub readonly fed: List<Need> = [],  // How much of each diet's need it covers.
}
  claim every need in @fed { need.item == @rule.item and @rule.suits.has(need.diet) }

// Returns how much of the item it covers.
pub fn Swap.covered(self) -> Units { @fed.sum(need => need.units) }

// Returns how many of the substitute's units it takes.
pub fn Swap.units(self) -> Units {
  spec rate = @rule.rate
  spec between_them = @fed.sum(need => need.units)
  claim (result - 1) * rate.replaces < between_them * rate.takes <= result * rate.replaces
  claim result == rate.exact_cost(between_them)

  Int(@rule.rate.cost(@covered()))
}

// How much of an item these shortages lack.
pub spec fn short_of(shortages: [Shortage], item: Int) -> Int {
  shortages.sum(shortage => if shortage.item == item { shortage.units } else { 0 })
}

// How much of an item these swaps stand in for.
pub spec fn replaced(swaps: [Swap], item: Int) -> Int {
  swaps.sum(swap => if swap.rule.item == item { swap.fed.sum(need => need.units) } else { 0 })
}

// How much of an item these swaps use as a substitute.
pub spec fn opened(swaps: [Swap], item: Int) -> Int {
  swaps.sum(swap => if swap.rule.substitute == item {
    swap.rule.rate.exact_cost(swap.fed.sum(need => need.units))
  } else {
    0
  })
}

pub spec fn times_used(swaps: [Swap], rule: Substitute) -> Int {
  swaps.count(swap => swap.rule == rule)
}

pub spec fn times_listed(rules: [List<Substitute>], rule: Substitute) -> Int {
  rows = rules.get(rule.item) else return 0
  rows.count(row => row == rule)
}

// How much of an item a meal gets as it's on the menu: all that it needs, or all that's fit to eat.
spec fn from_menu(service: Service, item: Int, before: Shelf) -> Int {
  min(needed(service.needs, item), edible(before.lots, service.at))
}

spec fn uses_after(uses: [List<Use>], item: Int, now: Sitting) -> List<Use> {
  meals = uses.get(item) else return []
  meals.filter(use => now.is_before(use.at))
}

pub type Kitchen {
  pub readonly rules: [List<Substitute>],  // For each item, what may replace it.
  pub readonly uses: [List<Use>],          // For each item, every meal that has it on the menu.
  pub shelves: List<Shelf>,
  pub readonly shortages: List<Shortage> = [],
  pub readonly swaps: List<Swap> = [],
}
  claim are_well_filed(@rules, @uses)

// True if each rule is under its own item, and each item's meals are in order.
pub spec fn are_well_filed(rules: [List<Substitute>], uses: [List<Use>]) -> Bool {
  (every item, rows in rules {
    every rule in rows { rule.item == item }
  })
    and every meals in uses {
      every i in 0..meals.size {
        every j in 0..i { meals[j].at.is_before(meals[i].at) }
      }
    }
}

pub fn Kitchen.new(
  rules: [List<Substitute>],
  uses: [List<Use>],
  take shelves: List<Shelf>,
) -> Kitchen {
  proved require are_well_filed(rules, uses)

  Kitchen { rules, uses, shelves }
}

pub fn Kitchen.serve(edit self, service: Service) {
  proved require demand.are_by_item(service.needs)
  claim @only_adds_to(old self, service.at)

  // All that the meal needs is eaten, covered by a substitute or reported short, and only once.
  claim every item, before in old @shelves {
    needed(service.needs, item)
      == from_menu(service, item, before)
        + (replaced(@swaps, item) - replaced(old @swaps, item))
        + (short_of(@shortages, item) - short_of(old @shortages, item))
  }

  // What leaves a shelf is just the menu's share and the substitutes, and all of it is fit to eat.
  claim every item, before in old @shelves {
    @shelves[item].has_given(
      before,
      service.at,
      from_menu(service, item, before) + opened(@swaps, item) - opened(old @swaps, item),
    )
  }

  // By the dates on the shelves, each later meal gets what it would if no substitute were used now.
  claim every item, before in old @shelves {
    without_swaps = after_eating(before.lots, service.at, from_menu(service, item, before))
    later = uses_after(@uses, item, service.at)
    helpings(@shelves[item].lots, later) == helpings(without_swaps, later)
  }

  // A row has one swap at most, so it's rounded up once, and there's no swap without a row.
  claim every rule: Substitute {
    times_used(@swaps[old @swaps.size..], rule) <= times_listed(@rules, rule)
  }

  Shortfall { needs: short_needs, served } = serve_menu(edit @shelves, service)
  if short_needs.is_empty() { return }
  Offering { offers, pools } = @offers_for(service.at, short_needs, served)
  Allotment { swaps, missing } = allot(service.at, short_needs, offers, pools)
  prove every item, each_shelf in @shelves {
    later = uses_after(@uses, item, service.at)
    helpings(after_eating(each_shelf.lots, service.at, opened(swaps, item)), later)
      == helpings(each_shelf.lots, later)
  } by {
    shelf.left_after_eating(each_shelf.lots, service.at, 0)
    prove 0 <= opened(swaps, item) <= pools[item]
    prove if served.has(item) { opened(swaps, item) == 0 }
  }

  open_substitutes(edit @shelves, service.at, swaps)
  prove every item, before in old @shelves {
    @shelves[item].has_given(
      before,
      service.at,
      from_menu(service, item, before) + opened(swaps, item),
    )
  } by {
    shelf.eating_twice(
      before.lots,
      service.at,
      from_menu(service, item, before),
      opened(swaps, item),
    )
  }

  shortages = shortages_for(service.at, short_needs, missing, @shelves)
  prove every item, before in old @shelves {
    needed(service.needs, item)
      == from_menu(service, item, before) + replaced(swaps, item) + short_of(shortages, item)
  }

  @swaps.append(swaps)
  @shortages.append(shortages)
}

// True if the records are those of `before`, followed by some for this meal.
pub spec fn Kitchen.only_adds_to(self, before: Kitchen, now: Sitting) -> Bool {
  @rules == before.rules
    and @uses == before.uses
    and @shelves.size == before.shelves.size
    and before.swaps.is_prefix_of(@swaps)
    and before.shortages.is_prefix_of(@shortages)
    and (every swap in @swaps[before.swaps.size..] { swap.at == now })
    and every shortage in @shortages[before.shortages.size..] {
      shortage.at == now and shortage.units > 0
    }
}

// The needs whose items ran short at a meal, and how much there was of each of those items.
data Shortfall { needs: List<Need>, served: Map<ItemId, Units> }

// Eats what's on the menu.
fn serve_menu(edit shelves: List<Shelf>, service: Service) -> Shortfall {
  proved require demand.are_by_item(service.needs)
  claim shelves.size == old shelves.size and demand.are_by_item(result.needs)
  claim every item, before in old shelves {
    shelves[item].has_given(before, service.at, from_menu(service, item, before))
      and is_noted(
        result.needs,
        result.served,
        item,
        needed(service.needs, item),
        from_menu(service, item, before),
      )
  }

  var short_needs = List<Need>(), served = Map<ItemId, Units>()
  groups = demand.by_item(service.needs)
  for done, needs in groups {
    spec next = if done == 0 { 0 } else { groups[done - 1][0].item + 1 }

    invariant demand.are_by_item(short_needs) and every need in short_needs { need.item < next }
    invariant every other, before in old shelves {
      if any i in 0..done { groups[i][0].item == other } {
        shelves[other].has_given(before, service.at, from_menu(service, other, before))
          and is_noted(
            short_needs,
            served,
            other,
            needed(service.needs, other),
            from_menu(service, other, before),
          )
      } else {
        shelves[other] == before and is_noted(short_needs, served, other, 0, 0)
      }
    }

    item = needs[0].item
    wanted = needs.sum(need => need.units)
    prove every other: ItemId {
      needed(needs, other) == if other == item { wanted } else { 0 }
    }

    eaten = shelves[item].eat(service.at, wanted)
    if eaten < wanted {
      short_needs.extend(needs)
      served[item] = eaten
    }
  }

  prove every item, before in old shelves {
    if not any group in groups { group[0].item == item } {
      needed(service.needs, item) == 0 and before.has_given(before, service.at, 0)
    }
  } by {
    shelf.left_after_eating(before.lots, service.at, 0)
  }

  Shortfall { needs: short_needs, served }
}

spec fn Kitchen.is_offered_in_full(
  self,
  rule: Substitute,
  now: Sitting,
  offers: [Substitute],
  pools: [Units],
) -> Bool {
  pools.get(rule.substitute) is some(units)
    and @keeps_nothing_back(rule.substitute, now, units)
    and (units == 0 or offers.has(rule))
}

// The rows of substitutes that have something to offer, and how much of each item there is to share
// out.
data Offering { offers: List<Substitute>, pools: List<Units> }

// Returns what's on offer for these needs. That includes what was `served` of the items that ran
// short, so that it can go to the guests whom no substitute suits.
fn Kitchen.offers_for(self, now: Sitting, needs: [Need], served: Map<ItemId, Units>) -> Offering {
  proved require demand.are_by_item(needs)
  claim result.pools.size == @shelves.size
  claim every item, units in served { result.pools.get(item) == units }
  claim every rule in result.offers { not served.has(rule.substitute) }
  claim every rule: Substitute {
    result.offers.count(row => row == rule) <= times_listed(@rules, rule)
  }

  claim every item, units in result.pools {
    served.has(item)
      or shelf.can_spare(@shelves[item].lots, now, uses_after(@uses, item, now), units)
  }

  // A row that suits a need is offered with all that's spare, unless its substitute ran short too.
  claim every need in needs {
    every rule in @rules[need.item] {
      if can_feed(rule, need) and not served.has(rule.substitute) {
        @is_offered_in_full(rule, now, result.offers, result.pools)
      }
    }
  }

  prove every item, each_shelf in @shelves {
    shelf.can_spare(each_shelf.lots, now, uses_after(@uses, item, now), 0)
  } by {
    shelf.left_after_eating(each_shelf.lots, now, 0)
  }

  var pools = List.filled(@shelves.size, Units(0))
  for item, units in served { pools[item] = units }

  var offers = List<Substitute>(), offered = Set<ItemId>()
  groups = demand.by_item(needs)
  for done, item_needs in groups {
    invariant every other: Substitute {
      is_done = done > 0 and other.item <= groups[done - 1][0].item
      offers.count(row => row == other) <= if is_done { times_listed(@rules, other) } else { 0 }
    }

    invariant every pool in offered { @keeps_nothing_back(pool, now, pools[pool]) }
    invariant every group in groups[..done] {
      @has_offered(@rules[group[0].item], group, now, served, offered, offers, pools)
    }

    item = item_needs[0].item
    for tried, rule in @rules[item] {
      invariant every other: Substitute {
        offers.count(row => row == other)
          <= if other.item < item {
            times_listed(@rules, other)
          } else {
            @rules[item][..tried].count(row => row == other)
          }
      }

      invariant every pool in offered { @keeps_nothing_back(pool, now, pools[pool]) }
      invariant every group in groups[..done] {
        @has_offered(@rules[group[0].item], group, now, served, offered, offers, pools)
      }

      invariant @has_offered(@rules[item][..tried], item_needs, now, served, offered, offers, pools)

      if not item_needs.any(need => can_feed(rule, need)) { continue }
      pool = rule.substitute
      if served.has(pool) { continue }  // There isn't enough of it for its own part of the menu.
      if offered.add(pool) { pools[pool] = @spare(pool, now) }
      if pools[pool] > 0 { offers.push(rule) }
    }
  }

  Offering { offers, pools }
}

// A meal's swaps, and what each need still lacks after them.
data Allotment { swaps: List<Swap>, missing: List<Units> }

// Shares the pools among the needs.
fn allot(now: Sitting, needs: [Need], offers: [Substitute], pools: [Units]) -> Allotment {
  claim result.missing.size == needs.size
    and every swap in result.swaps { swap.at == now and offers.has(swap.rule) }
  claim every rule: Substitute {
    times_used(result.swaps, rule) <= offers.count(row => row == rule)
  }

  claim every item, units in pools { opened(result.swaps, item) <= units }
  claim every item, units in pools {
    is_short = units <= needed(needs, item) and every rule in offers { rule.substitute != item }
    rest = replaced(result.swaps, item) + lacking(needs, result.missing, item)
    rest <= needed(needs, item) and if is_short { units + rest == needed(needs, item) }
  }

  sources = sources_for(needs, offers)
  choices = choices_for(needs, offers)
  wanted = needs.map(need => need.units)
  covered = sharing.share(wanted, pools, sources, choices)
  prove every item in 0..pools.size {
    for_item(needs, choices, covered, item)
      == by_offers(offers, choices, covered, item)
        + by_itself(needs, offers, choices, covered, item)
  } by {
    covered_two_ways(needs, offers, choices, covered, item)
  }

  prove every item, units in pools {
    if units <= needed(needs, item) and every rule in offers { rule.substitute != item } {
      by_itself(needs, offers, choices, covered, item) == units
    }
  } by {
    short_pool(needs, offers, sources, choices, covered, wanted, item)
  }

  prove every item in 0..pools.size {
    offers_cost(offers, choices, covered, item) <= sharing.drawn(sources, choices, covered, item)
  } by {
    offers_are_drawn(needs, offers, sources, choices, covered, item)
  }

  Allotment {
    swaps: swaps_for(now, needs, offers, choices, covered),
    missing: uncovered(needs, choices, covered),
  }
}

fn uncovered(needs: [Need], choices: [Choice], covered: [Count]) -> List<Units> {
  claim result.size == needs.size
  claim every item: ItemId {
    lacking(needs, result, item) == needed(needs, item) - for_item(needs, choices, covered, item)
  }

  var missing = needs.map(need => Units(need.units))
  for at, choice in choices {
    invariant missing.size == needs.size
    invariant every item: ItemId {
      lacking(needs, missing, item)
        == needed(needs, item) - for_item(needs, choices[..at], covered, item)
    }

    missing[choice.need] -= covered[at]
  }

  missing
}

fn open_substitutes(edit shelves: List<Shelf>, now: Sitting, swaps: [Swap]) {
  claim shelves.size == old shelves.size
  claim every item, before in old shelves {
    shelves[item].has_given(before, now, opened(swaps, item))
  }

  prove every before in shelves { before.has_given(before, now, 0) } by {
    shelf.left_after_eating(before.lots, now, 0)
  }

  for done, swap in swaps {
    invariant every item, before in old shelves {
      shelves[item].has_given(before, now, opened(swaps[..done], item))
    }

    substitute = swap.rule.substitute
    eaten = shelves[substitute].eat(now, swap.units())
    if eaten != swap.units() {
      panic("no more of a substitute is shared out than is on hand")
    }

    proof shelf.eating_twice(
      (old shelves)[substitute].lots,
      now,
      opened(swaps[..done], substitute),
      eaten,
    )
  }
}

// Returns a shortage for each item that any of these needs still lacks.
fn shortages_for(
  now: Sitting,
  needs: [Need],
  missing: [Units],
  shelves: [Shelf],
) -> List<Shortage> {
  proved require demand.are_by_item(needs)
  claim every shortage in result { shortage.at == now and shortage.units > 0 }
  claim every item: ItemId { short_of(result, item) == lacking(needs, missing, item) }

  var shortages = List<Shortage>()
  groups = demand.by_item(needs)
  for done, group in groups {
    invariant every other: ItemId {
      short_of(shortages, other)
        == if any i in 0..done { groups[i][0].item == other } {
          lacking(needs, missing, other)
        } else {
          0
        }
    }

    item = group[0].item
    var units = 0, diets = List<DietId>()
    for at, need in needs {
      invariant units == lacking(needs[..at], missing, item)

      if need.item == item and missing[at] > 0 {
        units += missing[at]
        diets.push(need.diet)
      }
    }

    if units == 0 { continue }
    shortages.push(Shortage {
      at: now,
      item,
      units,
      diets,
      spoiled: shelves[item].recent_waste(now),
    })
  }

  shortages
}

fn can_feed(rule: Substitute, need: Need) -> Bool {
  rule.item == need.item and rule.suits.has(need.diet)
}

// The sources are the offers, and then the real thing for each need.
fn sources_for(needs: [Need], offers: [Substitute]) -> List<Source> {
  claim are_sources(result, needs, offers)

  offers.map(rule => Source { pool: rule.substitute, rate: rule.rate })
    + needs.map(need => Source { pool: need.item })
}

// A need prefers the real thing, and then the offers that suit it, in the manager's order.
fn choices_for(needs: [Need], offers: [Substitute]) -> List<Choice> {
  claim every choice in result { is_allowed(choice, needs, offers) }
  claim every need in 0..needs.size { prefers_real_thing(result, offers, need) }

  var choices = List<Choice>()
  for at, need in needs {
    invariant every choice in choices { choice.need < at }

    choices.push(Choice { need: at, source: offers.size + at })
    for source, rule in offers {
      if can_feed(rule, need) { choices.push(Choice { need: at, source }) }
    }
  }

  choices
}

// Returns a swap for each offer that covers something.
fn swaps_for(
  now: Sitting,
  needs: [Need],
  offers: [Substitute],
  choices: [Choice],
  covered: [Count],
) -> List<Swap> {
  proved require every choice in choices { is_allowed(choice, needs, offers) }
  claim every swap in result { swap.at == now and offers.has(swap.rule) }
  claim every rule: Substitute { times_used(result, rule) <= offers.count(row => row == rule) }
  claim every item: ItemId {
    opened(result, item) == offers_cost(offers, choices, covered, item)
  }

  claim every item: ItemId {
    replaced(result, item) == by_offers(offers, choices, covered, item)
  }

  var swaps = Map<Size, Swap>()
  for at, choice in choices {
    invariant every source, swap in swaps {
      source < offers.size and swap.rule == offers[source] and swap.at == now
    }

    invariant every item: ItemId {
      replaced(swaps.values(), item) == by_offers(offers, choices[..at], covered, item)
    }

    invariant every source in 0..offers.size {
      sharing.from_source(choices[..at], covered, source)
        == if swaps.get(source) is some(swap) { swap.fed.sum(need => need.units) } else { 0 }
    }

    invariant every item: ItemId {
      opened(swaps.values(), item) == offers_cost(offers, choices[..at], covered, item)
    }

    invariant every rule: Substitute {
      times_used(swaps.values(), rule) == offers_taken(offers, swaps, rule)
    }

    proof next_choice(offers, choices, covered, at)
    if choice.source >= offers.size or covered[at] == 0 { continue }
    spec before = swaps
    edit swap = swaps.get_or_insert(choice.source, Swap { at: now, rule: offers[choice.source] })
    swap.fed.push(Need { ..needs[choice.need], units: covered[at] })
    prove swap.fed.sum(need => need.units)
      == sharing.from_source(choices[..at + 1], covered, choice.source)
    prove offers[choice.source].rate.exact_cost(0) == 0
    prove every item: ItemId {
      opened(swaps.values(), item)
          - offer_cost(offers, choices[..at + 1], covered, choice.source, item)
        == opened(before.values(), item)
          - offer_cost(offers, choices[..at], covered, choice.source, item)
    } by {
      cases before.has(choice.source)
    }

    proof one_more_taken(offers, before, swaps, choice.source)
  }

  swaps.values()
}

spec fn Kitchen.keeps_nothing_back(self, item: Int, now: Sitting, offered: Int) -> Bool {
  @shelves.get(item) is some(its)
    and shelf.is_all_there_is_to_spare(its.lots, now, uses_after(@uses, item, now), offered)
}

fn Kitchen.spare(self, item: ItemId, now: Sitting) -> Units {
  claim shelf.can_spare(@shelves[item].lots, now, uses_after(@uses, item, now), result)
  claim @keeps_nothing_back(item, now, result)

  uses = @uses[item]
  later = uses[uses.partition_point(use => not now.is_before(use.at))..]
  prove later == uses_after(@uses, item, now)
  @shelves[item].spare(now, later)
}
