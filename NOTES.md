# Notes

## Open questions
- **What does "used elsewhere" cover?** It's read strictly: a substitute isn't taken if this meal, or
  any later one, needs it for its own menu. The looser reading would let a cook save Monday's dinner
  at the cost of Thursday's.
- **What becomes of food that doesn't fit a freezer?** The delivery is named and the check fails, but
  the food still counts towards meals, since only the manager knows what would be left out.
- **How late is a late truck?** The spec doesn't say. Each delivery is tried 1, 2 and 3 days late, one
  delivery at a time, and the manager can choose another number of days.

## Rules that must always hold
1. No food appears or vanishes. For every item, opening stock plus deliveries equals what is eaten,
   spoiled and left, in whole units.
2. No meal is covered by food that has expired, or that is still on the truck.
3. The food that expires first is eaten first, and nobody goes short of an item while there's some
   that's fit to eat.
4. Guests are never given a substitute that doesn't suit their diet.
5. A substitute is never counted twice, and never taken from a meal that has it on the menu.
6. I'm never told that the stores last when a meal would fail or a delivery wouldn't fit, whether the
   trucks are on time or one of them is late.
