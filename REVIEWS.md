# Reviews

## 2027-01-09, at 274959c
Two bugs, both in overflow stores. They only showed in plans that already needed attention.

### What I tried
- The 32 given cases, which all match.
- 60,000 random camps with three stores and no substitutes, against a model of my own. The exit code, the
  total short and whether anything won't fit always agreed.
- 30,000 single meals with up to 12 diets and 8 substitutes. None panicked or was slow. In the 20,000 that were
  one for one, or where no rows compete, the shortage was the least possible.
- 60,000 random camps with `--order`, against the same camps with huge orders. One differed: see question 2.
- By hand: chains of overflow stores, two trucks for one meal, the years 0000 and 9999, and plans of up to five
  years. Also sheets with other separators, encodings and line ends, stray quotes and repeated headings, and
  empty ones.

### Bugs
Both use these sheets, with `--from 2027-03-01 --delay 1`. substitutes.csv has only its headings.

    storage.csv   store,litres,overflow
                  Freezer,40,Chest
                  Chest,10,
    items.csv     item,unit,store,litres each
                  Beef,kg,Freezer,1
                  Ice cream,tub,Chest,1
    bookings.csv  arrives,first meal,leaves,last meal,standard
                  2027-03-01,breakfast,2027-03-07,dinner,1
    menus.csv     day,meal,diets,item,per guest
                  daily,breakfast,all,Beef,0
                  daily,lunch,all,Beef,0

**1. A late delivery's table calls a fuller store no worse, and an emptier one worse.**

    stock.csv     (only its headings)
    menus.csv     add: daily,dinner,all,Beef,0
    orders.csv    delivery,due,first meal,item,quantity,expires
                  Meat,2027-03-01,lunch,Beef,45,never
                  Dairy,2027-03-03,lunch,Ice cream,8,never
                  Flight,2027-03-04,breakfast,Ice cream,3,never

- Right: on time, Dairy needs 13 litres of the chest, for 8 tubs and the freezer's extra 5. A day late it comes
  after Flight and needs 16. That's worse, so its table should have it.
- Seen: 13 on time, and then "Up to 1 day late, nothing gets worse."

It goes the other way too:

    stock.csv     item,quantity,expires
                  Ice cream,5,never
    menus.csv     add: daily,dinner,all,Ice cream,1
    orders.csv    as above, without Flight

- Right: on time the chest has 11 tubs and the extra 5. A day late it has 10 and the same 5, so nothing gets
  worse. NOTES.md says that a late delivery's table "has only what's new or worse than on time".
- Seen: Dairy needs 11 litres on time. Under "What's new or worse" it has "Chest needs 15 litres and holds 10",
  and the verdict gains "1 delivery would fail a meal or overfill a store if up to 1 day late."

**2. An extra that was refused turns up in the overflow store days later, and fails another delivery.**

    stock.csv     (only its headings)
    menus.csv     add: daily,dinner,all,Beef,3
    orders.csv    delivery,due,first meal,item,quantity,expires
                  Meat,2027-03-01,lunch,Beef,55,never
                  Dairy,2027-03-03,lunch,Ice cream,2,never

- Right: only Meat won't fit. Its extra is 15 litres, and README.md says that one that's more than the whole
  overflow store holds "is reported and never goes there". So Dairy's 2 litres go in an empty chest.
- Seen: "2 deliveries won't fit", with Dairy needing 11 litres of the chest's 10. Due on 2 March or on 4 March,
  Dairy fits. NOTES.md only promises that such an extra takes no room "while" it's that large, so the two pages
  disagree.

### For the owner to decide
I saw each of these. They follow NOTES.md, but could hurt.
1. **Should "Litres needed" always include other stores' extras?** With an extra 5 in the 10-litre chest, 10 tubs
   need 15 litres, but 11 tubs need 11. Whoever cuts that order by the 1 litre shown is then 5 over.
2. **Should `--order` allow for food that the cook has used as a substitute?** I have 1 kg of chicken, which
   stands in for Monday's beef. Wednesday's chicken is on a truck that's due for that day's lunch. Beans are
   chicken's first substitute, and have an open row on Tuesday. `--order --delay 1` orders no beans, and then
   fails Wednesday's dinner if the truck is late. With 2 kg of beans written in, the stores last.
3. **Should an overflow store's own extra go on to its overflow while it holds another's?** With Freezer → Chest
   → a 1,000-litre container, and 1 litre of the freezer's in the 10-litre chest, 12 litres for the chest "won't
   fit". This is NOTES.md's open question 2, met by a delivery for the chest itself.
4. **Should an overfull opening stock be reported?** With 60 litres in the 40-litre freezer and no overflow store,
   the stores last. Name the chest, and 1 tub for it needs 20 litres, with no word that the rest is beef.
5. **Is it fast enough?** These have weekly trucks and 300 items. With every row open, and 100 items that need
   a substitute at most meals, a year took 63 s, where the ticket asked for well under a minute. Two years with
   20 such items took 104 s. Five years with no substitutes took 117 s, against about 1 s for one year.

These were settled by earlier tickets, and can still end in "The stores will last":
- A truck that's late past the last day checked isn't checked for space, even without `--to`. Two 25-litre trucks
  on the last day passed for a 40-litre freezer. With a later `--to`, the first won't fit if it's a day late.
- With no truck after `--to`, a substitute may use up the next day's dinner.
- A booking of 12 guests that's mistyped as last year is left out without a word.
