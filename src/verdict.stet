// Decides whether the plan is safe. Waste alone doesn't make it unsafe.
import ./delays { Trial }
import ./forecast { Forecast }
import ./plan { Plan }

pub data Verdict {
  failed_meals: Size,
  unplanned_meals: Size,
  oversized_deliveries: Size,
  risky_deliveries: Size,
}

spec fn has_no_failure(outcome: Forecast) -> Bool {
  outcome.shortages.is_empty() and outcome.space.overfills.is_empty()
}

// True if every guest has a menu, and no meal fails and every delivery fits, on time or with any
// one of them late. It goes by the forecasts themselves, and not by what was kept from them.
pub spec fn will_last(plan: Plan, on_time: Forecast, longest: Int) -> Bool {
  has_no_failure(on_time)
    and (every service in plan.services { service.unplanned.is_empty() })
    and every delivery in 0..plan.camp.deliveries.size {
      every days: Int {
        not delays.is_tried(plan, delivery, days, longest)
          or (delays.late_forecast(plan, delivery, days) is some(late) and has_no_failure(late))
      }
    }
}

// Runs the plan on time, and with each delivery up to `longest` days late.
pub fn judge(plan: Plan, longest: Int) -> (Forecast, List<Trial>, Verdict) {
  claim result.0 == forecast.run(plan)
  claim result.2.is_safe() == will_last(plan, result.0, longest)

  on_time = forecast.run(plan)
  trials = delays.try_each(plan, on_time, longest)
  verdict = Verdict.of(plan, on_time, trials)
  (on_time, trials, verdict)
}

fn Verdict.of(plan: Plan, on_time: Forecast, trials: [Trial]) -> Verdict {
  claim result.is_safe()
    == (on_time.shortages.is_empty()
      and on_time.space.overfills.is_empty()
      and plan.services.all(service => service.unplanned.is_empty())
      and every trial in trials {
        every setback in trial.setbacks { setback.problem is not :short(_, _) | :overfill(_) }
      })

  Verdict {
    failed_meals: Set.of(on_time.shortages.map(shortage => shortage.at)).size,
    unplanned_meals: plan.services.count(service => not service.unplanned.is_empty()),
    oversized_deliveries: Set.of(on_time.space.overfills.map(overfill => overfill.delivery)).size,
    risky_deliveries: trials.count(trial => trial.breaking_point() is not none),
  }
}

pub fn Verdict.is_safe(self) -> Bool {
  @failed_meals == 0
    and @unplanned_meals == 0
    and @oversized_deliveries == 0
    and @risky_deliveries == 0
}
