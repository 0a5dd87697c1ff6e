# Notes

## Open questions
None.

## Rules that must always hold
1. No food appears or vanishes. For every item, opening stock plus deliveries equals what is eaten,
   spoiled and left, in whole units, in the days checked.
2. No meal is covered by food that has expired, or that is still on the truck.
3. The food that expires first is eaten first, and nobody goes short of an item while there's some
   that's fit to eat.
4. Guests are never given a substitute that doesn't suit their diet.
5. A substitute is never counted twice, and never taken from a meal that has it on the menu, whether
   that's this meal or a later one, up to the later of `--to` and the last delivery's day. This goes by
   the delivery dates that the cook knows at the time.
6. I'm never told that the stores last when a meal would fail or a delivery wouldn't fit in the days
   checked, whether the trucks are on time or one of them is late. That's for a cook who follows the
   on-time plan until a delivery is missed, and then knows how late it will be.
7. A late delivery never changes a meal that comes before it was due.
8. One row of substitutes never opens more whole units at a meal than the guests it feeds need between
   them.
9. Any two checks from the same day that end by the last delivery's day serve their common meals alike.
10. With `--order`, and leaving substitutes aside, no meal that's ordered for lacks anything that larger
    open rows could have supplied, in any timetable.
11. No open row could be one pack smaller and still meet as much of its item's needs, on the menus and as
    a substitute, in every timetable.
12. Writing the quantities in place of each `?` gives the same exit code and report without `--order`,
    less the table of what to order.
13. Naming an overflow store changes no meal, substitute, waste or quantity to order.
14. Where no store names an overflow store, no report or exit code depends on the rules for one.
15. The number or kind of spaces between a name's words never changes a quantity or the verdict.
16. A store's litres needed count its own food and every extra that's already there, added before rounding
    up. The extra of a store that the same delivery supplies is held against that store instead.

## Other rules
- Every booked diet needs a menu row at each of its meals, or the plan needs attention. A row with 0
  `per guest` says that nothing is served on purpose.
- Waste alone, or a shortfall that substitutes cover, doesn't make the plan need attention.
- Food that expires on the last day checked, and isn't eaten, counts as spoiled.
- A first shortage is put down to spoilage if as much as is missing had expired uneaten by then. That
  only counts food whose expiry date is on or after the day of the latest delivery to bring more than 0
  of the item, in date when it came. If there was no such delivery, it all counts.
- When there isn't enough for everyone, the diets in later columns of bookings.csv are the ones named.
- Substitutes are tried in the order listed. They go to the earliest meal that needs them, and aren't
  saved for a later shortfall. A substitute has no substitutes of its own.
- Within a meal, food is shared so that as much as possible is covered. That's exact for one-for-one
  substitutes. At other rates, where several rows compete for one substitute, a cleverer sharing might
  save a meal or use less.
- Different rows of substitutes.csv, and different meals, are rounded up to whole units separately. The
  rest of an opened tin counts as eaten.
- Two rows of substitutes.csv with the same item and substitute are refused at the later one if they suit a
  diet in common, even one with no guests.
- The real thing goes to the guests whom no substitute suits.
- Orders with the same `delivery` and `due` date are one delivery. One that's due outside the days
  checked is left out, and the report says how many were.
- A late delivery comes at the same time of day, and its food keeps its expiry dates. If it would come
  after the last day checked, it isn't counted as delivered or checked for space. The cook still counts
  on it for later meals, if it comes by the last delivery's day.
- What was eaten before a delivery was missed stays eaten. A later meal that's left short may use its
  own substitutes, and otherwise it's the one that fails.
- A late delivery's table has only what's new or worse than on time, or with a shorter delay.
- A delivery has to fit before its first meal is eaten, once expired food is thrown out. It's only
  checked against the stores that it brings something for. The opening stock is taken to fit.
- Food that won't fit fails the check, and still counts towards meals.
- A store's `overflow` is another store on any row, or blank or `none`. Anything else is refused.
- A store's extra is the litres that its own food needs, rounded up, less its `litres`. If its overflow
  store has room for that, the delivery fits, on time or late. Otherwise it's reported with its own
  store's figures. An extra is never passed on, or split between fitting and not.
- Only an overflow store's free room counts, and its own food isn't moved on to make more. That's worked out
  before rounding. If one delivery's extras don't all fit there, none does.
- An extra takes up room until its own store could hold it again, even if it didn't fit. That goes for the
  opening stock too. But one that's more than the whole overflow store holds when a delivery supplies its
  store takes up none, however much is eaten, until the next such delivery has it judged afresh.
- A delivery supplies a store if it brings more than 0 of an item that's kept there, in date. All the
  deliveries for one meal are put away before any is checked, so their order on the sheet doesn't matter.
- A delivery won't fit a store if that leaves no room for the extras that are already in it.
- Extras that fit are listed only with every delivery on time, by delivery and then by store.
- Names, headings and a time such as `5 days` ignore case and outer spaces, and any run of spaces in them
  matches one ordinary space. A tab, a line break or a character with no width doesn't count as a space there.
- A delivery is printed as its first row has it, and a diet in lower case with single spaces.
- Extra columns are ignored, except in bookings.csv, where they're diets. A blank there is no guests, and
  any other blank that matters is refused.
- A heading of bookings.csv that has `total` as one of its words is refused, even if the column is empty.
  Only white space separates words, so `teetotal` and `total:` are diets.
- No two columns may have the same heading, even if they're extra ones.
- Cells may be separated by commas, semicolons, tabs or bars. The first row decides which.
- A number in a sheet, or one diet's need for an item at one meal, can't be over a billion. That goes
  for a meal after `--to` as well, up to the last delivery's day.
- It refuses to check days that have no guests at all, or more than five years unless `--to` is given,
  since either is likely to be a slip.
- Bookings on other days than those checked are normal, and the report doesn't count them.
- An order whose `quantity` is `?` is an open row. `--order` changes no other row. Without `--order` a `?`
  is refused, even in a past order. With it, an open row that's due before `--from` is left out.
- An item's `pack` is only read with `--order`. A bad one is then refused, even if the item has no open row.
- Orders are for the meals from `--from` to the later of the last day checked and the last delivery's day.
  The timetables are all on time, and each one delivery in those days late by each number of days up to
  `--delay`. That includes a delivery that's due after `--to`.
- In each timetable, what a meal would lack with every open row unlimited and no substitutes goes to the
  item's rows of substitutes, in the order listed. Each takes what's left, up to the need of the diets that
  it's the first to suit. That's rounded up once and added to the substitute's need, and never passed on.
- Open rows are settled in order of arrival, then of each delivery's first row, then of the sheet. With
  earlier ones settled and later ones unlimited, each gets the fewest whole packs that leave no more of its
  item's need unmet, in any timetable, than if it were unlimited.
- An open row that comes to over a billion, once it's in whole packs, is refused, even if it's due after
  `--to`. Orders are never cut to fit a store.
- The table of what to order lists each open row that's due in the days checked, even if it's 0, and
  no other.
