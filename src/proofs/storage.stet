// What it means for a delivery to fit, in exact amounts.
part of storage

// How many millionths of a litre the food that's in date takes up in a store.
spec fn microlitres(items: [Item], shelves: [Shelf], store: Int, at: Sitting) -> Int {
  range_list(0, items.size).sum(id => {
    if items[id].space is some(space) and space.store == store and shelves.get(id) is some(shelf) {
      edible(shelf.lots, at) * space.each_unit.units
    } else {
      0
    }
  })
}

spec fn is_added_to(camp: Camp, delivery: DeliveryId, at: Sitting, store: Int) -> Bool {
  camp.deliveries.get(delivery) is some(truck) and any goods in truck.goods {
    goods.units > 0
      and goods.expires >= at.day
      and camp.items.get(goods.item) is some(item)
      and item.space is some(space)
      and space.store == store
  }
}

spec fn capacity(camp: Camp, store: Int) -> Int {
  if camp.stores.get(store) is some(limit) { 1_000_000 * limit.litres } else { 0 }
}

// How many microlitres of its own food a store can't hold.
spec fn excess(camp: Camp, shelves: [Shelf], at: Sitting, store: Int) -> Int {
  max(microlitres(camp.items, shelves, store, at) - capacity(camp, store), 0)
}

spec fn is_restocked(camp: Camp, shelves: [Shelf], at: Sitting, store: Int) -> Bool {
  any id, item in camp.items {
    item.space is some(space)
      and space.store == store
      and shelves.get(id) is some(shelf)
      and any lot in shelf.lots { lot.arrives == at and at.day <= lot.expires }
  }
}

// An extra is judged whenever its store is supplied, and stays as it was in between.
spec fn should_refuse(
  camp: Camp,
  shelves: [Shelf],
  delivery: DeliveryId,
  at: Sitting,
  store: Int,
  was_refused: Bool,
) -> Bool {
  is_supplied = is_added_to(camp, delivery, at, store) or is_restocked(camp, shelves, at, store)
  camp.stores.get(store)?.overflow is some(put_in)
    and if is_supplied {
      excess(camp, shelves, at, store) > capacity(camp, put_in)
    } else {
      was_refused
    }
}

// How many microlitres of one store's food take up room in another.
spec fn moved(
  camp: Camp,
  shelves: [Shelf],
  refused: [Bool],
  at: Sitting,
  from: Int,
  to: Int,
) -> Int {
  is_moved = overflows_into(camp, from, to) and refused.get(from) != true
  if is_moved { excess(camp, shelves, at, from) } else { 0 }
}

spec fn overflows_into(camp: Camp, from: Int, to: Int) -> Bool {
  camp.stores.get(from) is some(limit) and limit.overflow is some(other) and other == to
}

spec fn moved_in(camp: Camp, shelves: [Shelf], refused: [Bool], at: Sitting, store: Int) -> Int {
  range_list(0, camp.stores.size).sum(from => moved(camp, shelves, refused, at, from, store))
}

// The part of `moved_in` that's from stores which this delivery brings nothing for.
spec fn lodgers(
  camp: Camp,
  shelves: [Shelf],
  refused: [Bool],
  delivery: DeliveryId,
  at: Sitting,
  store: Int,
) -> Int {
  range_list(0, camp.stores.size).sum(from => {
    if is_added_to(camp, delivery, at, from) {
      0
    } else {
      moved(camp, shelves, refused, at, from, store)
    }
  })
}

spec fn is_spill(
  camp: Camp,
  shelves: [Shelf],
  refused: [Bool],
  at: Sitting,
  from: Int,
  amount: Int,
) -> Bool {
  amount >= 0 and every to: Int {
    not overflows_into(camp, from, to) or amount == moved(camp, shelves, refused, at, from, to)
  }
}

// True if a store has an extra, and `put_in` is its overflow store and has room for it.
spec fn can_spill(
  camp: Camp,
  shelves: [Shelf],
  refused: [Bool],
  at: Sitting,
  store: Int,
  put_in: Int,
) -> Bool {
  overflows_into(camp, store, put_in)
    and 0 < excess(camp, shelves, at, store) <= capacity(camp, put_in)
    and microlitres(camp.items, shelves, put_in, at) + moved_in(camp, shelves, refused, at, put_in)
      <= capacity(camp, put_in)
}

// True if this is the verdict on a store that has `lodged` microlitres of other stores' food.
spec fn Fit.is_right(
  self,
  camp: Camp,
  shelves: [Shelf],
  refused: [Bool],
  at: Sitting,
  store: Int,
  lodged: Int,
) -> Bool {
  own = microlitres(camp.items, shelves, store, at)
  extra = excess(camp, shelves, at, store)
  match self {
    :fits => own + lodged <= capacity(camp, store)
    :spills(litres, put_in) => lodged == 0
      and can_spill(camp, shelves, refused, at, store, put_in)
      and litres == extra.ceil_div(1_000_000)
    :too_full(litres) => own + lodged > capacity(camp, store)
      and litres == (own + lodged).ceil_div(1_000_000)
      and not (lodged == 0
        and camp.stores.get(store)?.overflow is some(put_in)
        and can_spill(camp, shelves, refused, at, store, put_in))
  }
}

// True if a store that the delivery adds to is judged like this.
spec fn is_judged(
  camp: Camp,
  shelves: [Shelf],
  refused: [Bool],
  delivery: DeliveryId,
  at: Sitting,
  store: Int,
  verdict: Fit,
) -> Bool {
  0 <= store < camp.stores.size
    and is_added_to(camp, delivery, at, store)
    and verdict.is_right(
      camp,
      shelves,
      refused,
      at,
      store,
      lodgers(camp, shelves, refused, delivery, at, store),
    )
}

spec fn Unloading.mentions(self, store: Int) -> Bool {
  (any overfill in @overfills { overfill.store == store })
    or any extra in @extras { extra.store == store }
}

spec fn Unloading.sends(self, from: Int, to: Int) -> Bool {
  any extra in @extras { extra.store == from and extra.put_in == to }
}

// How many microlitres the listed extras put in a store.
spec fn Unloading.sent(self, camp: Camp, shelves: [Shelf], at: Sitting, to: Int) -> Int {
  range_list(0, camp.stores.size).sum(from => {
    if @sends(from, to) { excess(camp, shelves, at, from) } else { 0 }
  })
}

proof fn listed_extras_take_room(
  found: Unloading,
  camp: Camp,
  shelves: [Shelf],
  at: Sitting,
  to: Int,
) {
  require every extra in found.extras {
    can_spill(camp, shelves, found.refused, at, extra.store, extra.put_in)
  }

  require every extra in found.extras { found.refused.get(extra.store) != true }
  claim found.sent(camp, shelves, at, to) <= moved_in(camp, shelves, found.refused, at, to)
}
