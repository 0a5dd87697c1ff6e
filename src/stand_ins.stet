// Decides how much of a meal's lack each row of substitutes is ordered for. The cook isn't bound by
// this, and chooses from what's on the shelves.
import ./camp { ItemId, Rate, Substitute }
import ./demand { Need, Service }
import ./plan { Plan }
import ./shelf { Units }

// A row's part of one meal's lack. It takes up to `most`, once the earlier rows have taken `ahead`.
pub data Share { ahead: Units, most: Units }

// A row of substitutes for `item`, with its share at each meal that has that item on the menu.
pub data StandIn { item: ItemId, rate: Rate, shares: List<Share> }

// Returns how many of the substitute's units to order, if that meal lacks this much of the item.
pub fn StandIn.units(self, meal: Size, lack: Units) -> i128 {
  share = @shares[meal]
  @rate.cost((lack - share.ahead).clamp(0, share.most))
}

// Returns the rows that have this item as their substitute.
pub fn of(plan: Plan, substitute: ItemId) -> List<StandIn> {
  var found = List<StandIn>()
  for item, rules in plan.rules {
    for row, rule in rules {
      if rule.substitute != substitute { continue }
      shares = plan.foreseen_services.filter_map(service => {
        needs = needs_for(service, item)
        if needs.is_empty() { none } else { share_of(rule, rules[..row], needs) }
      })

      found.push(StandIn { item, rate: rule.rate, shares })
    }
  }

  found
}

fn needs_for(service: Service, item: ItemId) -> [Need] {
  onward = service.needs[service.needs.partition_point(need => need.item < item)..]
  onward[..onward.partition_point(need => need.item == item)]
}

// Each diet's need belongs to the first row that suits it.
fn share_of(rule: Substitute, earlier: [Substitute], needs: [Need]) -> Share {
  var share = Share { ahead: 0, most: 0 }
  for need in needs {
    if earlier.any(other => other.suits.has(need.diet)) {
      share.ahead += need.units
    } else if rule.suits.has(need.diet) {
      share.most += need.units
    }
  }

  share
}
