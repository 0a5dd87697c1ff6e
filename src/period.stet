// Chooses the days to check.
import ./calendar { Day, day_label }
import ./camp { Camp, Period }
import ./sheet { Mistake }

// Dates further apart than this are more likely a mistyped year than a plan.
const longest_guess = 5 * 366

// If the manager gave no end, it's the last day with a booking or a delivery.
pub fn choose(camp: Camp, from: Day, to: Day?) -> Period {
  if camp.bookings.is_empty() { fail Mistake { message: "bookings.csv has no guests" } }
  var days = camp.deliveries.map(delivery => delivery.due.day)
  for booking in camp.bookings { days.extend([booking.first.day, booking.last.day]) }
  days.sort()

  period = Period { first: from, last: to else days[days.size - 1] }
  dates = "from {day_label(period.first)} to {day_label(period.last)}"
  if not camp.bookings.any(
    booking => max(booking.first.day, period.first) <= min(booking.last.day, period.last)
  ) {
    fail Mistake { message: "no guests are booked {dates}" }
  }

  if to is none and period.last - period.first > longest_guess {
    fail Mistake { message: "the dates run {dates}. Check the years, or give --to" }
  }

  period
}
