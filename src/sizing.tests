import ./calendar { no_expiry }
import ./fixtures { dinner }

fn from_day(first: Day, expires: Day = no_expiry) -> Window {
  Window { arrives: dinner(first), expires }
}

// Each dinner from day 1 to day 6 needs this much.
fn dinners(take windows: List<Window>, units: Units = 10) -> Timetable {
  Timetable { windows, needs: List.filled_by(6, day => Use { at: dinner(day + 1), units }) }
}

test "a row lasts until the next one comes, in the timetable where that's latest" {
  on_time = dinners([from_day(1), from_day(4)])
  late = dinners([from_day(1), from_day(6)])
  expect settle([on_time], [unlimited, unlimited], [0, 1], 1) == [30, 30]
  expect settle([on_time, late], [unlimited, unlimited], [0, 1], 1) == [50, 10]
}

test "what's left of a pack counts towards the next row" {
  expect settle([dinners([from_day(1), from_day(4)])], [unlimited, unlimited], [0, 1], 20)
    == [40, 20]
}

test "a row frees stock that keeps, for the meals that it can't reach itself" {
  timetable = dinners([from_day(1, expires: 3), Window { arrives: none, expires: no_expiry }])
  expect settle([timetable], [unlimited, 45], [0], 1) == [15, 45]
}

test "a row that no meal can use is 0" {
  expect settle([dinners([each(from_day(7), from_day(3, expires: 2))])], [unlimited], [0], 5) == [0]
}

test "a row may hold a billion, and no more once it's in whole packs" {
  timetable = dinners([from_day(6)], camp.max_count)
  expect settle([timetable], [unlimited], [0], 1000) == [camp.max_count]
  expect settle([timetable], [unlimited], [0], 3) fails TooLarge { row: 0 }
}
