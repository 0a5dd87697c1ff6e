fn lunch_on(day: Day) -> Sitting { Sitting { day, meal: :lunch } }
fn stocked(left: Units, expires: Day) -> Lot { Lot { left, arrives: none, expires } }

test "the oldest expiry is eaten first, whatever order the lots were given in" {
  var shelf = Shelf.new([stocked(10, 9), stocked(4, 3), stocked(5, 6)])
  expect shelf.eat(lunch_on(1), 6) == 6
  expect shelf.lots == [stocked(0, 3), stocked(3, 6), stocked(10, 9)]
  expect shelf.eat(lunch_on(1), 20) == 13
  expect shelf.eaten == 19
}

test "food is good for dinner on its expiry day, and not for the next breakfast" {
  var shelf = Shelf.new([stocked(10, 3)])
  expect shelf.eat(Sitting { day: 3, meal: :dinner }, 4) == 4
  expect shelf.eat(Sitting { day: 4, meal: :breakfast }, 4) == 0
}

test "a delivery can't be eaten before it arrives, even if it expires first" {
  var shelf = Shelf.new([stocked(2, 9), Lot { left: 10, arrives: lunch_on(2), expires: 3 }])
  expect shelf.eat(Sitting { day: 2, meal: :breakfast }, 5) == 2
  expect shelf.on_hand(lunch_on(2)) == 10
}

expect Shelf.new([]).on_hand(lunch_on(1)) == 0

test "the balance counts food as spoiled once its last day is over" {
  var shelf = Shelf.new([stocked(10, 3), Lot { left: 7, arrives: lunch_on(2), expires: 9 }])
  _ = shelf.eat(lunch_on(2), 4)
  expect shelf.balance(2) == Balance { opening: 10, delivered: 7, eaten: 4, spoiled: 0, left: 13 }
  expect shelf.balance(3) == Balance { opening: 10, delivered: 7, eaten: 4, spoiled: 6, left: 7 }
}

test "food is spare unless a later meal would go without it" {
  friday = [Use { at: lunch_on(5), units: 7 }]
  expect Shelf.new([stocked(10, 9)]).spare(lunch_on(1), friday) == 3
  expect Shelf.new([stocked(10, 4)]).spare(lunch_on(1), friday) == 10

  delivery = Lot { left: 5, arrives: lunch_on(5), expires: 20 }
  expect Shelf.new([stocked(10, 9), delivery]).spare(lunch_on(1), friday) == 8
}

type Few = Int where 0 <= it <= 6
data SmallLot { left: Few, arrives: Few, expires: Few }

fn eaten_after(take shelf: Shelf, eaten_now: Units, later: [Use]) -> List<Units> {
  _ = shelf.eat(lunch_on(1), eaten_now)
  var eaten = List<Units>()
  for use in later { eaten.push(shelf.eat(use.at, use.units)) }
  eaten
}

test "eating what's spare changes no later meal, and one unit more does" (
  lots: List<SmallLot>,
  wanted: [Few; 5],
) {
  shelf = Shelf.new(lots.map(lot => Lot {
    left: lot.left,
    arrives: lunch_on(lot.arrives),
    expires: lot.expires,
  }))

  later = List.filled_by(5, at => Use { at: lunch_on(at + 2), units: wanted[at] })
  spare = shelf.spare(lunch_on(1), later)
  expect spare <= shelf.on_hand(lunch_on(1))
  expect eaten_after(shelf, spare, later) == eaten_after(shelf, 0, later)
  if spare < shelf.on_hand(lunch_on(1)) {
    expect eaten_after(shelf, spare + 1, later) != eaten_after(shelf, 0, later)
  }
}
