// What a camp needs in the days chosen. Forecasts and orders are both worked out from this.
import ./calendar { Day }
import ./camp { Camp, Period, Substitute }
import ./demand { Service }
import ./shelf { Use }

// A camp's plan for a period, which can be run with any timetable of deliveries. Only the period's
// meals are served, but the cook allows for every meal and delivery in the days that are
// `foreseen`. `uses` and `rules` are by item, and are worked out here so that the runs can share
// them.
pub type Plan {
  pub readonly camp: Camp,
  pub readonly period: Period,
  pub readonly services: List<Service>,
  pub readonly foreseen: Period,
  pub readonly foreseen_services: List<Service>,
  pub readonly uses: List<List<Use>>,
  pub readonly rules: List<List<Substitute>>,
}
  claim demand.are_meals_of(@services, @camp, @period)
  claim @foreseen == @camp.foreseen(@period)
  claim demand.are_meals_of(@foreseen_services, @camp, @foreseen)
  claim @uses.size == @camp.items.size and @rules.size == @camp.items.size
  claim every item, uses in @uses { demand.are_uses_of(uses, @foreseen_services, item) }
  claim every item, rules in @rules { rules == @camp.substitutes.filter(rule => rule.item == item) }

pub fn Plan.new(take camp: Camp, period: Period) -> Plan {
  claim if succeeds { result.camp == camp and result.period == period }

  foreseen = camp.foreseen(period)
  foreseen_services = demand.services(camp, foreseen)
  services = copy foreseen_services[
    ..foreseen_services.partition_point(service => service.at.day <= period.last)
  ]
  uses = demand.uses_by_item(foreseen_services, camp.items.size)
  var rules = List.filled(camp.items.size, List<Substitute>())
  for rule in camp.substitutes { rules[rule.item].push(rule) }
  Plan { camp, period, services, foreseen, foreseen_services, uses, rules }
}

// Returns the last day on which food could come and make a difference to the days checked.
pub fn Plan.last_useful_day(self) -> Day {
  claim result >= @period.last and every service in @foreseen_services { service.at.day <= result }

  last_meal = @foreseen_services.last() else return @period.last
  max(last_meal.at.day, @period.last)
}
