// Repeats the forecast with each delivery late, and keeps what that makes worse.
import ./calendar { Sitting }
import ./camp { DeliveryId, ItemId, StoreId }
import ./forecast { Forecast }
import ./kitchen { Shortage }
import ./lateness { Delay }
import ./plan { Plan }
import ./shelf { Units }
import ./storage { Overfill }

// Something that's new or worse than it is on time, or with any shorter delay.
pub type Problem =
  | short(Shortage, is_first: Bool)  // `is_first` if no earlier meal is short of that item.
  | overfill(Overfill)
  | substituted(item: ItemId, in_all: Units)
  | waste(item: ItemId, in_all: Units)

pub data Setback { days_late: Int, problem: Problem }

// The setbacks are in order of `days_late`.
pub data Trial { delivery: DeliveryId, setbacks: List<Setback> }

// Returns the shortest delay that fails a meal or overfills a store.
pub fn Trial.breaking_point(self) -> Int? {
  @setbacks.first_where(setback => setback.problem is :short(_, _) | :overfill(_))?.days_late
}

// True if both are the same meal's shortage of an item, or the same delivery's overfill of a store,
// and this one is no smaller.
spec fn Problem.is_as_bad_as(self, other: Problem) -> Bool {
  match (self, other) {
    (:short(a, _), :short(b, _)) => a.at == b.at and a.item == b.item and a.units >= b.units
    (:overfill(a), :overfill(b)) =>
      a.delivery == b.delivery and a.store == b.store and a.litres >= b.litres
    else => false
  }
}

spec fn Problem.is_matched_by(self, outcome: Forecast) -> Bool {
  (any shortage in outcome.shortages { Problem.short(shortage, false).is_as_bad_as(self) })
    or any overfill in outcome.space.overfills { Problem.overfill(overfill).is_as_bad_as(self) }
}

// False for a shortage or an overfill that isn't in this forecast.
spec fn Problem.is_real(self, outcome: Forecast) -> Bool {
  match self {
    :short(shortage, _) => outcome.shortages.has(shortage)
    :overfill(overfill) => outcome.space.overfills.has(overfill)
    else => true
  }
}

spec fn Problem.is_reported(self, on_time: Forecast, setbacks: [Setback], days: Int) -> Bool {
  @is_matched_by(on_time) or any setback in setbacks {
    setback.days_late <= days and setback.problem.is_as_bad_as(self)
  }
}

// True if each failure of the forecast for this delay is reported, on time or by then, and each one
// that's put down to this delay is real.
pub spec fn accounts_for(
  setbacks: [Setback],
  on_time: Forecast,
  late: Forecast,
  days: Int,
) -> Bool {
  (every shortage in late.shortages {
    Problem.short(shortage, false).is_reported(on_time, setbacks, days)
  })
    and (every overfill in late.space.overfills {
      Problem.overfill(overfill).is_reported(on_time, setbacks, days)
    })
    and every setback in setbacks { setback.days_late != days or setback.problem.is_real(late) }
}

// True for each delay up to `longest`, as far as the first that comes too late to be of use.
pub spec fn is_tried(plan: Plan, delivery: Int, days: Int, longest: Int) -> Bool {
  plan.camp.deliveries.get(delivery) is some(planned)
    and plan.period.has(planned.due.day)
    and 1 <= days <= longest
    and planned.due.day + days <= plan.last_useful_day() + 1
}

// To a proof, this is none if the forecast doesn't return.
pub fn late_forecast(plan: Plan, delivery: DeliveryId, days: Int) -> Forecast? {
  forecast.run(plan, Delay { delivery, days: try Size.of(days) })
}

// True if it accounts for each delay that's tried, and blames no other.
pub spec fn Trial.is_thorough(self, plan: Plan, on_time: Forecast, longest: Int) -> Bool {
  (every setback in @setbacks { is_tried(plan, @delivery, setback.days_late, longest) })
    and every days: Int {
      not is_tried(plan, @delivery, days, longest)
        or (late_forecast(plan, @delivery, days) is some(late)
          and accounts_for(@setbacks, on_time, late, days))
    }
}

// Tries each delivery in the period, with every delay from 1 day to `longest`.
pub fn try_each(plan: Plan, on_time: Forecast, longest: Int) -> List<Trial> {
  claim every delivery in 0..plan.camp.deliveries.size {
    if is_tried(plan, delivery, 1, longest) {
      any trial in result { trial.delivery == delivery }
    }
  }

  claim every trial in result { trial.is_thorough(plan, on_time, longest) }

  var trials = List<Trial>(), baseline = Worst {}
  if longest == 0 { return trials }
  _ = baseline.update(on_time)

  for delivery in 0..plan.camp.deliveries.size {
    invariant every trial in trials { trial.is_thorough(plan, on_time, longest) }

    delays = lateness.delays_of(plan, delivery, due_in: plan.period, longest: longest)
    if delays.is_empty() { continue }
    var worst = copy baseline, setbacks = List<Setback>()
    for tried, delay in delays {
      invariant every problem: Problem {
        if worst.has_seen(problem) { problem.is_reported(on_time, setbacks, tried) }
      }

      invariant every setback in setbacks { 1 <= setback.days_late <= tried }
      invariant every days in 1..=tried {
        late_forecast(plan, delivery, days) is some(late)
          and accounts_for(setbacks, on_time, late, days)
      }

      outcome = forecast.run(plan, delay)
      problems = worst.update(outcome)
      setbacks.append(problems.map(problem => Setback { days_late: delay.days, problem }))
      prove late_forecast(plan, delivery, delay.days) == outcome
      prove every problem: Problem {
        if worst.has_seen(problem) { problem.is_reported(on_time, setbacks, delay.days) }
      }

      prove accounts_for(setbacks, on_time, outcome, delay.days)
    }

    trials.push(Trial { delivery, setbacks })
  }

  trials
}

// The worst that each thing has been, in the forecasts so far.
type Worst {
  shortages: Map<(Sitting, ItemId), i128> = Map(),
  overfills: Map<(DeliveryId, StoreId), i128> = Map(),
  substituted: Map<ItemId, i128> = Map(),
  waste: Map<ItemId, i128> = Map(),
}

spec fn Worst.has_seen(self, problem: Problem) -> Bool {
  match problem {
    :short(shortage, _) =>
      0 < shortage.units <= (@shortages.get((shortage.at, shortage.item)) else 0)
    :overfill(overfill) =>
      0 < overfill.litres <= (@overfills.get((overfill.delivery, overfill.store)) else 0)
    else => false
  }
}

// True if whatever it has learned since `before` is in `problems`.
spec fn Worst.has_told(self, before: Worst, problems: [Problem]) -> Bool {
  every seen: Problem {
    if @has_seen(seen) {
      before.has_seen(seen) or any told in problems { told.is_as_bad_as(seen) }
    }
  }
}

// Takes in a forecast, and returns what's worse in it than in any before.
fn Worst.update(edit self, outcome: Forecast) -> List<Problem> {
  claim every shortage in outcome.shortages {
    shortage.units == 0 or @has_seen(:short(shortage, false))
  }

  claim every overfill in outcome.space.overfills {
    overfill.litres <= 0 or @has_seen(:overfill(overfill))
  }

  claim @has_told(old self, result) and every problem in result { problem.is_real(outcome) }

  var problems = List<Problem>(), short_items = Set<ItemId>()
  for done, shortage in outcome.shortages {
    invariant every past in outcome.shortages[..done] {
      past.units == 0 or @has_seen(:short(past, false))
    }

    invariant @has_told(old self, problems)
      and every problem in problems { problem.is_real(outcome) }

    is_first = short_items.add(shortage.item)
    if raise(edit @shortages, (shortage.at, shortage.item), shortage.units) {
      problems.push(:short(shortage, is_first))
    }
  }

  for done, overfill in outcome.space.overfills {
    invariant every past in outcome.space.overfills[..done] {
      past.litres <= 0 or @has_seen(:overfill(past))
    }

    if raise(edit @overfills, (overfill.delivery, overfill.store), overfill.litres) {
      problems.push(:overfill(overfill))
    }
  }

  var covered = List.filled(outcome.balances.size, Units(0))
  for swap in outcome.swaps { covered[swap.rule.item] += swap.covered() }
  for item, units in covered {
    if raise(edit @substituted, item, units) { problems.push(:substituted(item, units)) }
  }

  for item, balance in outcome.balances {
    if raise(edit @waste, item, balance.spoiled) { problems.push(:waste(item, balance.spoiled)) }
  }

  problems
}

// Records an amount and returns true, if it's above the highest so far.
fn raise<K: Key + Copy + Owned>(edit highest: Map<K, i128>, take key: K, amount: i128) -> Bool {
  if amount <= (highest.get(key) else 0) { return false }
  highest[key] = amount
  true
}
