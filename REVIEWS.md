# Reviews

## 2027-01-09, at 274959c
Two bugs, both in overflow stores. They only showed in plans that already needed attention.

### What I tried
- The 32 given cases, which all match.
- 60,000 random camps with three stores and no substitutes, against a model of my own. The exit code, the
  total short and whether anything won't fit always agreed.
- 30,000 single meals with up to 12 diets and 8 substitutes. None panicked or was slow. In the 20,000 that were
  one for one, or where no rows compete, the shortage was the least possible.
- 60,000 random camps with `--order`, against the same camps with huge orders. One differed: see question 2.
- By hand: chains of overflow stores, two trucks for one meal, the years 0000 and 9999, and plans of up to five
  years. Also sheets with other separators, encodings and line ends, stray quotes and repeated headings, and
  empty ones.

### Bugs
Both use these sheets, with `--from 2027-03-01 --delay 1`. substitutes.csv has only its headings.

    storage.csv   store,litres,overflow
                  Freezer,40,Chest
                  Chest,10,
    items.csv     item,unit,store,litres each
                  Beef,kg,Freezer,1
                  Ice cream,tub,Chest,1
    bookings.csv  arrives,first meal,leaves,last meal,standard
                  2027-03-01,breakfast,2027-03-07,dinner,1
    menus.csv     day,meal,diets,item,per guest
                  daily,breakfast,all,Beef,0
                  daily,lunch,all,Beef,0

**1. A late delivery's table calls a fuller store no worse, and an emptier one worse.**

    stock.csv     (only its headings)
    menus.csv     add: daily,dinner,all,Beef,0
    orders.csv    delivery,due,first meal,item,quantity,expires
                  Meat,2027-03-01,lunch,Beef,45,never
                  Dairy,2027-03-03,lunch,Ice cream,8,never
                  Flight,2027-03-04,breakfast,Ice cream,3,never

- Right: on time, Dairy needs 13 litres of the chest, for 8 tubs and the freezer's extra 5. A day late it comes
  after Flight and needs 16. That's worse, so its table should have it.
- Seen: 13 on time, and then "Up to 1 day late, nothing gets worse."

It goes the other way too:

    stock.csv     item,quantity,expires
                  Ice cream,5,never
    menus.csv     add: daily,dinner,all,Ice cream,1
    orders.csv    as above, without Flight

- Right: on time the chest has 11 tubs and the extra 5. A day late it has 10 and the same 5, so nothing gets
  worse. NOTES.md says that a late delivery's table "has only what's new or worse than on time".
- Seen: Dairy needs 11 litres on time. Under "What's new or worse" it has "Chest needs 15 litres and holds 10",
  and the verdict gains "1 delivery would fail a meal or overfill a store if up to 1 day late."

**2. An extra that was refused turns up in the overflow store days later, and fails another delivery.**

    stock.csv     (only its headings)
    menus.csv     add: daily,dinner,all,Beef,3
    orders.csv    delivery,due,first meal,item,quantity,expires
                  Meat,2027-03-01,lunch,Beef,55,never
                  Dairy,2027-03-03,lunch,Ice cream,2,never

- Right: only Meat won't fit. Its extra is 15 litres, and README.md says that one that's more than the whole
  overflow store holds "is reported and never goes there". So Dairy's 2 litres go in an empty chest.
- Seen: "2 deliveries won't fit", with Dairy needing 11 litres of the chest's 10. Due on 2 March or on 4 March,
  Dairy fits. NOTES.md only promises that such an extra takes no room "while" it's that large, so the two pages
  disagree.

### For the owner to decide
I saw each of these. They follow NOTES.md, but could hurt.
1. **Should "Litres needed" always include other stores' extras?** With an extra 5 in the 10-litre chest, 10 tubs
   need 15 litres, but 11 tubs need 11. Whoever cuts that order by the 1 litre shown is then 5 over.
2. **Should `--order` allow for food that the cook has used as a substitute?** I have 1 kg of chicken, which
   stands in for Monday's beef. Wednesday's chicken is on a truck that's due for that day's lunch. Beans are
   chicken's first substitute, and have an open row on Tuesday. `--order --delay 1` orders no beans, and then
   fails Wednesday's dinner if the truck is late. With 2 kg of beans written in, the stores last.
3. **Should an overflow store's own extra go on to its overflow while it holds another's?** With Freezer → Chest
   → a 1,000-litre container, and 1 litre of the freezer's in the 10-litre chest, 12 litres for the chest "won't
   fit". This is NOTES.md's open question 2, met by a delivery for the chest itself.
4. **Should an overfull opening stock be reported?** With 60 litres in the 40-litre freezer and no overflow store,
   the stores last. Name the chest, and 1 tub for it needs 20 litres, with no word that the rest is beef.
5. **Is it fast enough?** These have weekly trucks and 300 items. With every row open, and 100 items that need
   a substitute at most meals, a year took 63 s, where the ticket asked for well under a minute. Two years with
   20 such items took 104 s. Five years with no substitutes took 117 s, against about 1 s for one year.

These were settled by earlier tickets, and can still end in "The stores will last":
- A truck that's late past the last day checked isn't checked for space, even without `--to`. Two 25-litre trucks
  on the last day passed for a 40-litre freezer. With a later `--to`, the first won't fit if it's a day late.
- With no truck after `--to`, a substitute may use up the next day's dinner.
- A booking of 12 guests that's mistyped as last year is left out without a word.

## 2027-01-09, a second look, at 500c859
No new bug. The code is the same as at 274959c, so the two bugs and five questions above are still open.

### What I tried
That review's model had no substitutes and compared only totals, so I started there.
- 40,000 random camps with substitutes that don't compete, against a model of my own. Half had `--order`, and
  some had `--to`. What's eaten, spoiled and left, each shortage and its cause, what won't fit, each late
  delivery's table, each quantity to order and the exit code all agreed. They had no overflow stores.
- 40,000 meals with one item, up to five diets and four substitutes at mixed rates. The shortage and the diets
  named were always right, and no substitute was used ahead of an earlier one that could have done more.
- 100,000 meals where rows may compete at mixed rates, against every possible sharing. Nobody went short while a
  suitable substitute could have covered more. 16 failed that could have been served: see the last list.
- 40,000 camps with `--order` and substitutes for only some diets. 72 failed where huge orders passed. The eight
  that I read all needed a diet's second substitute to be ordered.
- For panics and hangs: 20,000 copies of example/ with odd cells or a file cut short, 20,000 camps with numbers and
  rates of up to a billion, and 6,000 meals with up to 25 items short. There were none.
- A year of 300 items with 22,000 dated menu rows, 1,500 bookings, 15,000 rows of stock, five trucks a week or
  `--delay 14`. The slowest took 17 s, for five trucks a week with `--order`.
- By hand: options in other orders or given twice, links, a pipe or a folder in place of a sheet, one camp's folder
  inside another's, rows pasted twice, other time zones, and a full disk for the report.

### For the owner to decide
I saw each of these, with `--from 2027-03-01`. They follow NOTES.md or README.md, but could hurt. The first two
can hide a shortage.
1. **Should two deliveries on one day with nearly the same name be refused?** Dinner needs 1 kg of beef, chicken
   may replace it, and both come that day on the Maun truck. That rightly needs attention. Write one row's
   `Maun truck` with two spaces, or a no-break space, and it's two trucks that are never late together:
   "The stores will last, even with any one delivery 3 days late." The only sign is a second table for a truck
   whose name looks the same.
2. **Should a row that's there twice be mentioned?** Repeat the beef row in the example's stock.csv. The opening
   stock is then 9,000 g, and Thursday's dinner no longer fails. Two equal lots could be meant, but nothing says
   that there were two.
3. **Should one far-off delivery stretch this week's order?** In the example, book the staff to 2027-12-31, add
   an open row of rice that never expires to the Maun truck, and use `--order --to 2027-03-14`. It orders no rice.
   Add `Christmas,2027-12-20,lunch,Beef,5000,never`, and it orders 247,980 g, "for meals up to Mon 20 Dec 2027".
   Chicken is kept back until then too, so Thursday's dinner is short of 340 g of beef instead of 90.
4. **Should the cook use the substitute that `--order` bought?** One standard and one halal guest each need 1 kg
   of beef at lunch and 1 kg of fish at dinner. There's 1 kg of beef and no fish. Beef's substitutes are pork for
   standard, and then lentils for all. Fish's is lentils. With open rows of both and `--delay 0`, it orders 1 kg of
   pork and 2 of lentils, which is enough. But the cook gives lentils to the halal guest at lunch, leaves the pork,
   and dinner fails. Swap the two diets' columns in bookings.csv, and the stores last.
5. **Should a `total` column in bookings.csv be refused?** It's taken for a diet, and fed by every `all` row. That
   doubles the lettuce in README.md's example of `--order`. The report does list `total` among the diets.
6. **Should a sheet be allowed to be a link to a file outside the folder,** such as one items.csv for two plans?
   It's refused with exit 2 and "access is denied", after advice about package.stet that a manager can't use.

These were settled by earlier tickets, and can fail a meal that could have been served:
- Lunch lacks 200 g of beef and 800 g of pork, with two tins of stew and one of beans. Beef's rows are beans
  (100 g a tin) and then stew (300 g). Pork's are stew (600 g) and then beans (200 g). The beef takes a tin of each,
  and the pork is 200 g short. Without beef's row for beans, the stores last.
- If a diet's first substitute runs out and can't be ordered, the second one's open row gets 0, and meals fail.
