import ./calendar { no_expiry }
import ./fixtures { dinner }

fn from_day(first: Day, expires: Day = no_expiry) -> Window {
  Window { arrives: dinner(first), expires }
}

// Each dinner from day 1 to day 6 needs this much.
fn dinners(take windows: List<Window>, units: Units = 10) -> Timetable {
  Timetable { windows, needs: List.filled_by(6, day => Use { at: dinner(day + 1), units }) }
}

test "a row lasts until the next one comes, in the timetable where that's latest" {
  on_time = dinners([from_day(1), from_day(4)])
  late = dinners([from_day(1), from_day(6)])
  expect settle([on_time], [unlimited, unlimited], [0, 1], 1) == [30, 30]
  expect settle([on_time, late], [unlimited, unlimited], [0, 1], 1) == [50, 10]
}

test "what's left of a pack counts towards the next row" {
  expect settle([dinners([from_day(1), from_day(4)])], [unlimited, unlimited], [0, 1], 20)
    == [40, 20]
}

test "a row frees stock that keeps, for the meals that it can't reach itself" {
  timetable = dinners([from_day(1, expires: 3), Window { arrives: none, expires: no_expiry }])
  expect settle([timetable], [unlimited, 45], [0], 1) == [15, 45]
}

test "a row that no meal can use is 0" {
  expect settle([dinners([each(from_day(7), from_day(3, expires: 2))])], [unlimited], [0], 5) == [0]
}

test "a row may hold a billion, and no more once it's in whole packs" {
  timetable = dinners([from_day(6)], camp.max_count)
  expect settle([timetable], [unlimited], [0], 1000) == [camp.max_count]
  expect settle([timetable], [unlimited], [0], 3) fails TooLarge { row: 0 }
}

type Slot = Int where 0 <= it < 15
type Few = Int where 0 <= it <= 9

fn sitting(slot: Slot) -> Sitting { Sitting { day: slot / 3, meal: calendar.Meal.all[slot % 3] } }

test "a shortened timetable meets as much as the whole one" (
  rows: List<(Slot, Slot?, Few)>,
  needs: List<(Slot, Few)>,
) {
  by_expiry = rows.sorted_by(row => row.0)
  units = by_expiry.map(row => Units(row.2))
  whole = Timetable {
    windows: by_expiry.map(row => Window {
      arrives: row.1.map(at => sitting(at)),
      expires: row.0 / 3,
    }),
    needs: needs.sorted().map(need => Use { at: sitting(need.0), units: need.1 }),
  }

  expect whole.shortened().serve(units).sum() == whole.serve(units).sum()
}

test "needs are only kept apart where food arrives or expires" {
  expect dinners([from_day(1, expires: 2), from_day(6)]).shortened().needs.map(use => use.units)
    == [20, 30, 10]
}
