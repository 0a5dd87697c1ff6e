// Decides whether the plan is safe. Waste alone doesn't make it unsafe.
import ./forecast { Forecast, Plan }

pub data Verdict { failed_meals: Size, unplanned_meals: Size, oversized_deliveries: Size }

pub fn Verdict.of(plan: Plan, on_time: Forecast) -> Verdict {
  claim result.is_safe()
    == (on_time.shortages.is_empty()
      and on_time.overflows.is_empty()
      and plan.services.all(service => service.unplanned.is_empty()))

  Verdict {
    failed_meals: Set.of(on_time.shortages.map(shortage => shortage.at)).size,
    unplanned_meals: plan.services.count(service => not service.unplanned.is_empty()),
    oversized_deliveries: Set.of(on_time.overflows.map(overflow => overflow.delivery)).size,
  }
}

pub fn Verdict.is_safe(self) -> Bool {
  @failed_meals == 0 and @unplanned_meals == 0 and @oversized_deliveries == 0
}
