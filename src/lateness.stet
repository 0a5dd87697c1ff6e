// Which delays are worth trying, and when a late delivery comes. The check and --order share these.
import ./calendar { Sitting }
import ./camp { Camp, DeliveryId, Period }
import ./plan { Plan }

// A late delivery comes at the same time of day, and its food keeps its expiry dates.
pub data Delay { delivery: DeliveryId, days: Size }

// Returns the first meal that a delivery can be used for, if it's this one or another that's late.
pub fn comes_at(camp: Camp, delivery: DeliveryId, delay: Delay?) -> Sitting {
  var at = camp.deliveries[delivery].due
  if delay is some(late) and late.delivery == delivery { at.day += late.days }
  at
}

// Returns a delivery's delays from 1 day up to `longest`, if it's due in the days given. The check
// gives the days checked, and --order gives all those that are foreseen.
pub fn delays_of(plan: Plan, delivery: DeliveryId, due_in: Period, longest: Int) -> List<Delay> {
  spec due = plan.camp.deliveries[delivery].due.day
  claim every at, delay in result { delay.delivery == delivery and delay.days == at + 1 }
  claim every days: Int {
    (1 <= days <= result.size)
      == (due_in.has(due) and 1 <= days <= longest and due + days <= plan.last_useful_day() + 1)
  }

  due_day = plan.camp.deliveries[delivery].due.day
  if not due_in.has(due_day) { return [] }

  // Once it misses the days checked and every meal that's foreseen, a longer delay changes nothing.
  too_late = plan.last_useful_day() + 1
  count = max(min(longest, too_late - due_day), 0)
  List.filled_by(count, at => Delay { delivery, days: at + 1 })
}
