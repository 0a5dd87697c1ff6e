// Serves one meal: first with what's on the menu, and then with substitutes for what's missing.
import ./calendar { Sitting }
import ./camp { Count, DietId, ItemId, Rate, Substitute }
import ./demand { Need, Service }
import ./sharing { Choice }
import ./shelf { Shelf, Units, Use }

pub data Shortage {
  at: Sitting,
  item: ItemId,
  units: Units,         // What's still missing after any substitutes.
  diets: List<DietId>,  // Who goes without.
  spoiled: Units,       // How much of the item had expired uneaten by then.
}

// A substitute standing in for `covered` units of a need.
pub type Swap {
  pub readonly at: Sitting,
  pub readonly need: Need,
  pub readonly rule: Substitute,
  pub readonly covered: Count = 0,
}
  claim @rule.item == @need.item and @rule.suits.has(@need.diet)

// Returns how many of the substitute's units it takes.
pub fn Swap.units(self) -> Units {
  spec rate = @rule.rate
  claim (result - 1) * rate.replaces < @covered * rate.takes <= result * rate.replaces

  @rule.rate.cost(@covered)
}

pub data Kitchen {
  rules: [List<Substitute>],  // For each item, what may replace it.
  uses: [List<Use>],          // For each item, every meal that has it on the menu.
  shelves: List<Shelf>,
  shortages: List<Shortage> = [],
  swaps: List<Swap> = [],
}

pub fn Kitchen.serve(edit self, service: Service) {
  var short_needs = List<Need>(), served = Map<ItemId, Units>()
  for needs in service.needs.chunks_by(need => need.item) {
    item = needs[0].item
    wanted = needs.sum(need => need.units)
    eaten = @shelves[item].eat(service.at, wanted)
    if eaten < wanted {
      short_needs.extend(needs)
      served[item] = eaten
    }
  }

  if short_needs.is_empty() { return }
  missing = @substitute(service.at, short_needs, served)
  for item, _ in served {
    var units = 0, diets = List<DietId>()
    for at, need in short_needs {
      if need.item == item and missing[at] > 0 {
        units += missing[at]
        diets.push(need.diet)
      }
    }

    if units == 0 { continue }
    spoiled = @shelves[item].expired(service.at)
    @shortages.push(Shortage { at: service.at, item, units, diets, spoiled })
  }
}

// Covers what it can of the needs whose items ran short, and returns what each still lacks.
// `served` has how much there was of those items. It's shared out along with the substitutes, so
// that it can go to the guests whom no substitute suits.
fn Kitchen.substitute(
  edit self,
  now: Sitting,
  needs: [Need],
  served: Map<ItemId, Units>,
) -> List<Units> {
  var pools = List.filled(@shelves.size, Units(0)), choices = List<Choice>()
  for item, units in served { pools[item] = units }
  for at, need in needs {
    choices.push(Choice { need: at, pool: need.item, rate: Rate {} })
  }

  var offers = List<Swap>(), offered = Set<ItemId>()
  for at, need in needs {
    for offer in take allowed_swaps(@rules[need.item], now, need) {
      pool = offer.rule.substitute
      if served.has(pool) { continue }  // There isn't enough of it for its own part of the menu.
      if offered.add(pool) { pools[pool] = @spare(pool, now) }
      if pools[pool] == 0 { continue }
      choices.push(Choice { need: at, pool, rate: offer.rule.rate })
      offers.push(offer)
    }
  }

  covered = sharing.share(needs.map(need => need.units), pools, choices)
  for at, offer in offers {
    swap = Swap { ..offer, covered: covered[needs.size + at] }
    if swap.covered == 0 { continue }
    eaten = @shelves[swap.rule.substitute].eat(now, swap.units())
    if eaten != swap.units() {
      panic("no more of a substitute is shared out than is on hand")
    }

    @swaps.push(swap)
  }

  var missing = needs.map(need => Units(need.units))
  for at, choice in choices { missing[choice.need] -= covered[at] }
  missing
}

// Returns a swap that covers nothing yet for each rule that suits the need, in the manager's order.
fn allowed_swaps(rules: [Substitute], at: Sitting, need: Need) -> List<Swap> {
  var swaps = List<Swap>()
  for rule in rules {
    if rule.item == need.item and rule.suits.has(need.diet) { swaps.push(Swap { at, need, rule }) }
  }

  swaps
}

fn Kitchen.spare(self, item: ItemId, now: Sitting) -> Units {
  uses = @uses[item]
  @shelves[item].spare(now, uses[uses.partition_point(use => not now.is_before(use.at))..])
}
