// Decides whether the plan is safe. Waste alone doesn't make it unsafe.
import ./delays { Trial }
import ./forecast { Forecast, Plan }

pub data Verdict {
  failed_meals: Size,
  unplanned_meals: Size,
  oversized_deliveries: Size,
  risky_deliveries: Size,
}

pub fn Verdict.of(plan: Plan, on_time: Forecast, trials: [Trial]) -> Verdict {
  claim result.is_safe()
    == (on_time.shortages.is_empty()
      and on_time.overflows.is_empty()
      and plan.services.all(service => service.unplanned.is_empty())
      and every trial in trials {
        every setback in trial.setbacks { setback.problem is not :short(_, _) | :overflow(_) }
      })

  Verdict {
    failed_meals: Set.of(on_time.shortages.map(shortage => shortage.at)).size,
    unplanned_meals: plan.services.count(service => not service.unplanned.is_empty()),
    oversized_deliveries: Set.of(on_time.overflows.map(overflow => overflow.delivery)).size,
    risky_deliveries: trials.count(trial => trial.breaking_point() is not none),
  }
}

pub fn Verdict.is_safe(self) -> Bool {
  @failed_meals == 0
    and @unplanned_meals == 0
    and @oversized_deliveries == 0
    and @risky_deliveries == 0
}
