// What the lemmas about lots say about a timetable's rows.
part of sizing

proof fn fuller_rows(timetable: Timetable, less: [Units], more: [Units]) {
  require timetable.is_for(more.size), are_no_larger(less, more)
  claim timetable.met(less) <= timetable.met(more)
  claim if timetable.met(less) == timetable.met(more) {
    timetable.helpings(less) == timetable.helpings(more)
  }

  shelf.more_is_no_worse(timetable.lots(less), timetable.lots(more), timetable.needs)
}

proof fn worth_of_one_row(timetable: Timetable, full: [Units], row: Size, units: Units) {
  require timetable.is_for(full.size), row < full.size, units <= full[row]
  claim timetable.met(full.with_item_at(row, units))
    == min(timetable.met(full.with_item_at(row, 0)) + units, timetable.met(full))

  shelf.worth_of_one_lot(
    row,
    timetable.lots(full),
    timetable.lots(full.with_item_at(row, units)),
    timetable.lots(full.with_item_at(row, 0)),
    timetable.needs,
  )
}

// Cutting the other rows can't make a pack less needed.
proof fn still_needed(
  timetables: [Timetable],
  given: [Units],
  before: [Units],
  after: [Units],
  row: Size,
  pack: PositiveCount,
) {
  require every timetable in timetables { timetable.is_for(before.size) }
  require are_no_larger(after, before), row < before.size, after[row] == before[row]
  require is_all_needed(timetables, given, before, row, pack)
  claim is_all_needed(timetables, given, after, row, pack)

  if before[row] == 0 { return }
  fewer = before[row] - pack
  prove every timetable in timetables {
    timetable.met(after.with_item_at(row, fewer)) <= timetable.met(before.with_item_at(row, fewer))
  } by {
    fuller_rows(timetable, after.with_item_at(row, fewer), before.with_item_at(row, fewer))
  }
}

proof fn lighter_needs(timetable: Timetable, units: [Units], given: [Units]) {
  require timetable.is_for(given.size), are_no_larger(units, given)
  require timetable.met(units) == timetable.met(given)
  claim timetable.gains_nothing(units, given)

  prove every larger: [Units] {
    every lighter: [Use] {
      if are_no_larger(units, larger)
          and are_no_larger(larger, given)
          and shelf.need_no_more(lighter, timetable.needs) {
        shelf.helpings(timetable.lots(units), lighter)
          == shelf.helpings(timetable.lots(larger), lighter)
      }
    }
  } by {
    fuller_rows(timetable, units, larger)
    fuller_rows(timetable, larger, given)
    shelf.enough_for_lighter_meals(
      timetable.lots(units),
      timetable.lots(larger),
      lighter,
      timetable.needs,
    )
  }
}
