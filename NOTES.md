# Notes

## Open questions
None.

## Rules that must always hold
1. No food appears or vanishes. For every item, opening stock plus deliveries equals what is eaten,
   spoiled and left, in whole units, in the days checked.
2. No meal is covered by food that has expired, or that is still on the truck. Of the rest, what expires first
   is eaten first, and nobody goes short of an item while there's some that's fit to eat.
3. A substitute always suits its guests' diet, and is never counted twice. One row of substitutes never opens
   more whole units at a meal than the guests it feeds need between them.
4. A substitute is never taken from a meal that has it on the menu, whether that's this meal or a later one, up
   to the later of `--to` and the last delivery's day. This goes by the delivery dates that the cook knows at
   the time.
5. Any two checks from the same day that end by the last delivery's day serve their common meals alike.
6. A late delivery never changes a meal that comes before it was due. The cook follows the on-time plan until
   it's missed, and then knows how late it will be.
7. For that cook, I'm never told that the stores last when a meal would fail or a delivery wouldn't fit in the
   days checked, whether the trucks are on time or one of them is late.
8. With `--order`, and leaving substitutes aside, no meal that's ordered for lacks anything that larger open
   rows could have supplied, in any timetable. No open row could be one pack smaller and still meet as much of
   its item's needs, on the menus and as a substitute, in every timetable.
9. Writing the quantities in place of each `?` gives the same exit code and report without `--order`, less the
   table of what to order.
10. Naming an overflow store changes no meal, substitute, waste or quantity to order.
11. A store's litres needed count its own food and every extra that's already there, added before rounding
    up. The extra of a store that the same delivery supplies is held against that store instead.
12. The number or kind of spaces between a name's words never changes a quantity or the verdict.

## Other rules
These are the ones that neither SPEC.md nor README.md gives.

### Days and limits
- It refuses to check days that have no guests at all, or more than five years unless `--to` is given,
  since either is likely to be a slip.
- The report counts the deliveries that it leaves out for being due on other days, but not the bookings.
- A number in a sheet, or one diet's need for an item at one meal, can't be over a billion. That goes
  for a meal after `--to` as well, up to the last delivery's day.

### Shortages and waste
- Food that expires on the last day checked, and isn't eaten, counts as spoiled.
- A first shortage is put down to spoilage if as much as is missing had expired uneaten by then. That
  only counts food whose expiry date is on or after the day of the latest delivery to bring more than 0
  of the item, in date when it came. If there was no such delivery, it all counts.
- When there isn't enough for everyone, the real thing goes to the guests whom no substitute suits, and the
  diets in later columns of bookings.csv are the ones named as short.

### Substitutes
- Substitutes are tried in the order listed. They go to the earliest meal that needs them, and aren't
  saved for a later shortfall. A substitute has no substitutes of its own.
- Within a meal, food is shared so that as much as possible is covered. That's exact for one-for-one
  substitutes. At other rates, where several rows compete for one substitute, a cleverer sharing might
  save a meal or use less.
- The rest of an opened tin counts as eaten.

### Late deliveries
- A late delivery comes at the same time of day, and its food keeps its expiry dates. If it would come
  after the last day checked, it isn't counted as delivered. The cook still counts on it for later meals, if
  it comes by the last delivery's day.
- A meal that a late delivery leaves short may use its own substitutes, and otherwise it's the one that fails.
- A late delivery's table has only what's new or worse than on time, or with a shorter delay.

### Space
- A delivery has to fit before its first meal is eaten, once expired food is thrown out. It's only checked
  against the stores that it supplies. All the deliveries for one meal are put away before any is checked, so
  their order on the sheet doesn't matter.
- Food that won't fit still counts towards meals.
- The room for an extra is worked out before rounding. An extra is never split between fitting and not, and if
  one delivery's extras don't all fit an overflow store, none does.
- An extra that isn't refused takes up room even if it didn't fit. The opening stock's is never refused.
- Extras that fit are listed by delivery and then by store.

### Orders
- Without `--order` a `?` is refused, even in a past order. With it, an open row that's due before `--from` is
  left out.
- The timetables have each delivery in the days ordered for come late, including one that's due after `--to`.
- In each timetable, what a meal would lack with every open row unlimited and no substitutes goes to the
  item's rows of substitutes, in the order listed. Each takes what's left, up to the need of the diets that
  it's the first to suit. That's rounded up once and added to the substitute's need, and never passed on.
- Open rows that come for the same meal are settled in order of each delivery's first row, and then of the
  sheet. While one is settled, the later ones are taken to be unlimited.
- The limit of a billion applies once an open row is in whole packs, even if it's due after `--to`.
- An open row that's due in the days checked is listed even if it's 0.

### Reading the sheets
- Cells may be separated by commas, semicolons, tabs or bars. The first row decides which.
- Unknown columns are ignored, except in bookings.csv. No two columns may have the same heading, even unknown
  ones.
- A blank under a diet is no guests, and any other blank that matters is refused.
- Outer spaces are ignored, and a time such as `5 days` is matched as a name is. A tab, a line break or a
  character with no width doesn't count as a space between words.
- A delivery is printed as its first row has it, and a diet in lower case with single spaces.
- A `total` column is refused even if it's empty. Only white space separates its heading's words, so
  `teetotal` and `total:` are diets.
- Of two rows of substitutes that clash, the later is refused, even if their common diet has no guests.
- An `overflow` that's unknown, or is the store itself, is refused.
- An item's `pack` is only read with `--order`. A bad one is then refused, even if the item has no open row.
