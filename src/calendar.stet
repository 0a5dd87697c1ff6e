// Days and meals, which are the only times that the checker knows.
import time
import zone

// A count of days from 1 January 1970.
pub type Day = Int

// The expiry day of food that keeps for good.
pub const no_expiry: Day = Int.max_value()

pub type Meal = breakfast | lunch | dinner

// One meal on one day.
pub data Sitting { day: Day, meal: Meal }

pub fn Sitting.is_before(self, other: Sitting) -> Bool {
  claim result == (3 * @day + Int(@meal) < 3 * other.day + Int(other.meal))

  @day < other.day or (@day == other.day and Int(@meal) < Int(other.meal))
}

// As in "Mon 1 Mar 2027 dinner".
pub fn Sitting.label(self) -> Text { "{day_label(@day)} {@meal.name}" }

// As in "Mon 1 Mar 2027".
pub fn day_label(day: Day) -> Text { zone.format("%a %-d %b %Y", date_of(day).start_of_day()) }

// Monday is 1, and Sunday is 7.
pub fn weekday(day: Day) -> Int {
  claim result == (day + 3).floor_mod(7) + 1  // Day 0 was a Thursday.

  date_of(day).weekday()
}

fn date_of(day: Day) -> time.Date { time.Date.from_day_number(day) }

expect Sitting { day: 20_878, meal: :dinner }.label() == "Mon 1 Mar 2027 dinner"
expect weekday(20_878) == 1 and weekday(20_884) == 7

test "meals are ordered by day, and then from breakfast to dinner" {
  lunch = Sitting { day: 5, meal: :lunch }
  expect Sitting { day: 4, meal: :dinner }.is_before(lunch)
  expect Sitting { day: 5, meal: :breakfast }.is_before(lunch)
  expect not lunch.is_before(lunch)
  expect lunch.is_before(Sitting { day: 5, meal: :dinner })
}
