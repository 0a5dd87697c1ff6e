// Settles the open rows of one item. A row is known by its position among all of the item's rows of
// stock and orders, which are in order of expiry.
import ./calendar { Day, Sitting }
import ./camp { Count, PositiveCount }
import ./shelf { Lot, Units, Use }

// What an open row holds until it's settled.
pub const unlimited: Units = Int.max_value()

// When a row's food can be eaten. The fields are those of a Lot.
pub data Window { arrives: Sitting?, expires: Day }

// One way that the deliveries may go. It has a window for each row, and the needs in order.
pub data Timetable { windows: List<Window>, needs: List<Use> }

// An open row would have to hold more than a Count does.
pub data TooLarge { row: Size }

// Returns what each need gets, if the rows hold these units.
pub fn Timetable.serve(self, units: [Units]) -> List<Units> {
  lots = List.filled_by(@windows.size, row => Lot {
    left: units[row],
    arrives: @windows[row].arrives,
    expires: @windows[row].expires,
  })

  shelf.try_serving(lots, @needs)
}

// Returns what each row holds, once each of the `open` ones in turn is cut from unlimited to the
// fewest whole packs that meet as much of the needs in every timetable.
pub fn settle(
  timetables: [Timetable],
  given: [Units],
  open: [Size],
  pack: PositiveCount,
) -> List<Units> {
  var units = copy given
  most = timetables.map(timetable => timetable.serve(units).sum())
  for row in open {
    // Each unit in a row meets one more unit of need, until more would do no good. So the row has
    // to hold just what would be lost without it, and there's no need to search.
    units[row] = 0
    var lost = 0
    for at, timetable in timetables { lost = max(lost, most[at] - timetable.serve(units).sum()) }
    units[row] = Count.of(lost.round_up(pack)) else fail TooLarge { row }
  }

  units
}
