// Repeats the forecast with each delivery late, and keeps what that makes worse.
import ./calendar { Sitting }
import ./camp { DeliveryId, ItemId, StoreId }
import ./forecast { Delay, Forecast, Plan }
import ./kitchen { Shortage }
import ./shelf { Units }
import ./storage { Overflow }

// Something that's new or worse than it is on time, or with any shorter delay.
pub type Problem =
  | short(Shortage, is_first: Bool)  // `is_first` if no earlier meal is short of that item.
  | overflow(Overflow)
  | substituted(item: ItemId, in_all: Units)
  | waste(item: ItemId, in_all: Units)

pub data Setback { days_late: Int, problem: Problem }

// The setbacks are in order of `days_late`.
pub data Trial { delivery: DeliveryId, setbacks: List<Setback> }

// Returns the shortest delay that fails a meal or overfills a store.
pub fn Trial.breaking_point(self) -> Int? {
  @setbacks.first_where(setback => setback.problem is :short(_, _) | :overflow(_))?.days_late
}

// Tries each delivery in the period, with every delay from 1 day to `longest`.
pub fn try_each(plan: Plan, on_time: Forecast, longest: Int) -> List<Trial> {
  var trials = List<Trial>(), baseline = Worst {}
  if longest == 0 { return trials }
  _ = baseline.update(on_time)

  for delivery, planned in plan.camp.deliveries {
    if not plan.period.has(planned.due.day) { continue }
    var worst = copy baseline, setbacks = List<Setback>()

    // Once it misses the whole period, a longer delay changes nothing.
    for days_late in 1..=min(longest, plan.period.last - planned.due.day + 1) {
      for problem in take worst.update(forecast.run(plan, Delay { delivery, days: days_late })) {
        setbacks.push(Setback { days_late, problem })
      }
    }

    trials.push(Trial { delivery, setbacks })
  }

  trials
}

// The worst that each thing has been, in the forecasts so far.
type Worst {
  shortages: Map<(Sitting, ItemId), i128> = Map(),
  overflows: Map<(DeliveryId, StoreId), i128> = Map(),
  substituted: Map<ItemId, i128> = Map(),
  waste: Map<ItemId, i128> = Map(),
}

// Takes in a forecast, and returns what's worse in it than in any before.
fn Worst.update(edit self, outcome: Forecast) -> List<Problem> {
  var problems = List<Problem>(), short_items = Set<ItemId>()
  for shortage in outcome.shortages {
    is_first = short_items.add(shortage.item)
    if raise(edit @shortages, (shortage.at, shortage.item), shortage.units) {
      problems.push(:short(shortage, is_first))
    }
  }

  for overflow in outcome.overflows {
    if raise(edit @overflows, (overflow.delivery, overflow.store), overflow.litres) {
      problems.push(:overflow(overflow))
    }
  }

  var covered = List.filled(outcome.balances.size, Units(0))
  for swap in outcome.swaps { covered[swap.rule.item] += swap.covered() }
  for item, units in covered {
    if raise(edit @substituted, item, units) { problems.push(:substituted(item, units)) }
  }

  for item, balance in outcome.balances {
    if raise(edit @waste, item, balance.spoiled) { problems.push(:waste(item, balance.spoiled)) }
  }

  problems
}

// Records an amount and returns true, if it's above the highest so far.
fn raise<K: Key + Copy + Owned>(edit highest: Map<K, i128>, take key: K, amount: i128) -> Bool {
  if amount <= (highest.get(key) else 0) { return false }
  highest[key] = amount
  true
}
