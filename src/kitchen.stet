// Serves one meal: first with what's on the menu, and then with substitutes for what's missing.
import ./calendar { Sitting }
import ./camp { Count, DietId, ItemId, Substitute }
import ./demand { Need, Service }
import ./sharing { Choice, Source }
import ./shelf { Shelf, Units, Use }

pub data Shortage {
  at: Sitting,
  item: ItemId,
  units: Units,         // What's still missing after any substitutes.
  diets: List<DietId>,  // Who goes without.
  spoiled: Units,       // How much of the item had expired uneaten by then.
}

// All that one row of the substitutes sheet stands in for at one meal.
pub type Swap {
  pub readonly at: Sitting,
  pub readonly rule: Substitute,
  pub readonly fed: List<Need> = [],  // How much of each diet's need it covers.
}
  claim every need in @fed { need.item == @rule.item and @rule.suits.has(need.diet) }

// Returns how much of the item it covers.
pub fn Swap.covered(self) -> Units { @fed.sum(need => need.units) }

// Returns how many of the substitute's units it takes.
pub fn Swap.units(self) -> Units {
  spec rate = @rule.rate
  spec between_them = @fed.sum(need => need.units)
  claim (result - 1) * rate.replaces < between_them * rate.takes <= result * rate.replaces

  Int(@rule.rate.cost(@covered()))
}

pub type Kitchen {
  pub readonly rules: [List<Substitute>],  // For each item, what may replace it.
  pub readonly uses: [List<Use>],          // For each item, every meal that has it on the menu.
  pub shelves: List<Shelf>,
  pub readonly shortages: List<Shortage> = [],
  pub readonly swaps: List<Swap> = [],
}
  claim are_well_filed(@rules, @uses)

pub spec fn are_well_filed(rules: [List<Substitute>], uses: [List<Use>]) -> Bool {
  (every item, rows in rules {
    every rule in rows { rule.item == item }
  })
    and every meals in uses {
      every i in 0..meals.size {
        every j in 0..i { meals[j].at.is_before(meals[i].at) }
      }
    }
}

pub fn Kitchen.new(
  rules: [List<Substitute>],
  uses: [List<Use>],
  take shelves: List<Shelf>,
) -> Kitchen {
  proved require are_well_filed(rules, uses)

  Kitchen { rules, uses, shelves }
}

pub fn Kitchen.serve(edit self, service: Service) {
  var short_needs = List<Need>(), served = Map<ItemId, Units>()
  for needs in service.needs.chunks_by(need => need.item) {
    item = needs[0].item
    wanted = needs.sum(need => need.units)
    eaten = @shelves[item].eat(service.at, wanted)
    if eaten < wanted {
      short_needs.extend(needs)
      served[item] = eaten
    }
  }

  if short_needs.is_empty() { return }
  missing = @substitute(service.at, short_needs, served)
  for item, _ in served {
    var units = 0, diets = List<DietId>()
    for at, need in short_needs {
      if need.item == item and missing[at] > 0 {
        units += missing[at]
        diets.push(need.diet)
      }
    }

    if units == 0 { continue }
    spoiled = @shelves[item].expired(service.at)
    @shortages.push(Shortage { at: service.at, item, units, diets, spoiled })
  }
}

// Covers what it can of the needs whose items ran short, and returns what each still lacks.
// `served` has how much there was of those items. It's shared out along with the substitutes, so
// that it can go to the guests whom no substitute suits.
fn Kitchen.substitute(
  edit self,
  now: Sitting,
  needs: [Need],
  served: Map<ItemId, Units>,
) -> List<Units> {
  var pools = List.filled(@shelves.size, Units(0))
  for item, units in served { pools[item] = units }

  var offers = List<Substitute>(), offered = Set<ItemId>()
  for item_needs in needs.chunks_by(need => need.item) {
    for rule in @rules[item_needs[0].item] {
      if not item_needs.any(need => can_feed(rule, need)) { continue }
      pool = rule.substitute
      if served.has(pool) { continue }  // There isn't enough of it for its own part of the menu.
      if offered.add(pool) { pools[pool] = @spare(pool, now) }
      if pools[pool] > 0 { offers.push(rule) }
    }
  }

  var sources = offers.map(rule => Source { pool: rule.substitute, rate: rule.rate })
  for need in needs { sources.push(Source { pool: need.item }) }
  choices = choices_for(needs, offers)
  covered = sharing.share(needs.map(need => need.units), pools, sources, choices)
  for swap in take swaps_for(now, needs, offers, choices, covered) {
    eaten = @shelves[swap.rule.substitute].eat(now, swap.units())
    if eaten != swap.units() {
      panic("no more of a substitute is shared out than is on hand")
    }

    @swaps.push(swap)
  }

  var missing = needs.map(need => Units(need.units))
  for at, choice in choices { missing[choice.need] -= covered[at] }
  missing
}

fn can_feed(rule: Substitute, need: Need) -> Bool {
  rule.item == need.item and rule.suits.has(need.diet)
}

spec fn is_allowed(choice: Choice, needs: [Need], offers: [Substitute]) -> Bool {
  choice.need < needs.size
    and (choice.source >= offers.size or can_feed(offers[choice.source], needs[choice.need]))
}

// The sources are the offers, and then the real thing for each need. A need prefers the real thing,
// and then the offers that suit it, in the manager's order.
fn choices_for(needs: [Need], offers: [Substitute]) -> List<Choice> {
  claim every choice in result { is_allowed(choice, needs, offers) }

  var choices = List<Choice>()
  for at, need in needs {
    choices.push(Choice { need: at, source: offers.size + at })
    for source, rule in offers {
      if can_feed(rule, need) { choices.push(Choice { need: at, source }) }
    }
  }

  choices
}

// Returns a swap for each offer that covers something.
fn swaps_for(
  now: Sitting,
  needs: [Need],
  offers: [Substitute],
  choices: [Choice],
  covered: [Count],
) -> List<Swap> {
  proved require every choice in choices { is_allowed(choice, needs, offers) }

  var swaps = Map<Size, Swap>()
  for at, choice in choices {
    invariant every source, swap in swaps { source < offers.size and swap.rule == offers[source] }

    if choice.source >= offers.size or covered[at] == 0 { continue }
    edit swap = swaps.get_or_insert(choice.source, Swap { at: now, rule: offers[choice.source] })
    swap.fed.push(Need { ..needs[choice.need], units: covered[at] })
  }

  swaps.values()
}

fn Kitchen.spare(self, item: ItemId, now: Sitting) -> Units {
  uses = @uses[item]
  @shelves[item].spare(now, uses[uses.partition_point(use => not now.is_before(use.at))..])
}
