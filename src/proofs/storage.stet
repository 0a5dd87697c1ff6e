// What it means for a delivery to fit, in exact millionths of a litre. The code is checked against
// these, so they call none of it.
part of storage

// How much of a store is taken by the food that's in date, of these first few items.
spec fn Unloading.room_for(self, items: [Item], store: Int) -> Int {
  range_list(0, items.size).sum(id => {
    if items[id].space is some(space) and space.store == store and @shelves.get(id) is some(shelf) {
      edible(shelf.lots, @at) * space.each_unit.units
    } else {
      0
    }
  })
}

spec fn Unloading.exact_own_food(self, store: Int) -> Int { @room_for(@camp.items, store) }

spec fn Unloading.capacity(self, store: Int) -> Int {
  if @camp.stores.get(store) is some(limit) { 1_000_000 * limit.litres } else { 0 }
}

// How much of its own food a store can't hold.
spec fn Unloading.exact_extra(self, store: Int) -> Int {
  max(@exact_own_food(store) - @capacity(store), 0)
}

spec fn Unloading.overflow_of(self, store: Int) -> StoreId? { @camp.stores.get(store)?.overflow }

// True if this delivery supplies the store, by its rows.
spec fn Unloading.is_supplied(self, store: Int) -> Bool {
  @camp.deliveries.get(@delivery) is some(truck) and any goods in truck.goods {
    goods.units > 0
      and goods.expires >= @at.day
      and @camp.items.get(goods.item) is some(item)
      and item.space is some(space)
      and space.store == store
  }
}

// True if any delivery for this meal supplies the store, by the shelves.
spec fn Unloading.is_supplied_by_any_delivery(self, store: Int) -> Bool {
  any id, item in @camp.items {
    item.space is some(space)
      and space.store == store
      and @shelves.get(id) is some(shelf)
      and any lot in shelf.lots { lot.arrives == @at and @at.day <= lot.expires }
  }
}

spec fn Unloading.is_extra_too_large(self, store: Int) -> Bool {
  @overflow_of(store) is some(put_in) and @exact_extra(store) > @capacity(put_in)
}

// An extra is judged whenever its store is supplied, and stays as it was in between.
spec fn Unloading.should_refuse(self, store: StoreId) -> Bool {
  if @is_supplied(store) or @is_supplied_by_any_delivery(store) {
    @is_extra_too_large(store)
  } else {
    @overflow_of(store) is not none and @refused.has(store)
  }
}

// How much room a store's extra takes in its overflow store.
spec fn Unloading.exact_stored_extra(self, store: StoreId) -> Int {
  if @overflow_of(store) is not none and not @refused.has(store) { @exact_extra(store) } else { 0 }
}

// How much room other stores' extras take in this one.
spec fn Unloading.extras_in(self, store: StoreId) -> Int {
  range_list(0, @camp.stores.size).sum(from => {
    if @overflow_of(from) == store { @exact_stored_extra(from) } else { 0 }
  })
}

// The part of `extras_in` that's from stores which this delivery doesn't supply.
spec fn Unloading.earlier_extras_in(self, store: StoreId) -> Int {
  range_list(0, @camp.stores.size).sum(from => {
    is_earlier = @overflow_of(from) == store and not @is_supplied(from)
    if is_earlier { @exact_stored_extra(from) } else { 0 }
  })
}

// How much room the extras that are listed in `found` take in a store.
spec fn Unloading.listed_extras_in(self, store: StoreId, found: Findings) -> Int {
  range_list(0, @camp.stores.size).sum(from => {
    if found.lists_extra(from, store) { @exact_extra(from) } else { 0 }
  })
}

// True if a store has an extra, and `put_in` is its overflow store and has room for it.
spec fn Unloading.has_room_for_extra(self, store: StoreId, put_in: StoreId) -> Bool {
  @overflow_of(store) == put_in
    and 0 < @exact_extra(store) <= @capacity(put_in)
    and @exact_own_food(put_in) + @extras_in(put_in) <= @capacity(put_in)
}

// True if this is the verdict on a store that has `already_in` of other stores' extras.
spec fn Unloading.is_right_fit(self, store: StoreId, already_in: Int, verdict: Fit) -> Bool {
  needed = @exact_own_food(store) + already_in
  match verdict {
    :fits => needed <= @capacity(store)
    :extra_fits(litres, put_in) => already_in == 0
      and @has_room_for_extra(store, put_in)
      and litres == @exact_extra(store).ceil_div(1_000_000)
    :wont_fit(litres) => needed > @capacity(store)
      and litres == needed.ceil_div(1_000_000)
      and not (already_in == 0
        and @overflow_of(store) is some(put_in)
        and @has_room_for_extra(store, put_in))
  }
}

// True if the delivery supplies this store, and this is the verdict on it.
spec fn Unloading.is_judged(self, store: StoreId, verdict: Fit) -> Bool {
  store < @camp.stores.size
    and @is_supplied(store)
    and @is_right_fit(store, @earlier_extras_in(store), verdict)
}

spec fn Ledger.has_recorded(self, before: Ledger, found: Findings) -> Bool {
  @overfills == before.overfills + found.overfills and @extras == before.extras + found.extras
}

spec fn Findings.has_overfill(self, store: Int) -> Bool {
  any overfill in @overfills { overfill.store == store }
}

spec fn Findings.lists_extra(self, store: Int, put_in: Int) -> Bool {
  any extra in @extras { extra.store == store and extra.put_in == put_in }
}

spec fn Findings.mentions(self, store: Int) -> Bool {
  @has_overfill(store) or any extra in @extras { extra.store == store }
}

proof fn listed_extras_take_room(unloading: Unloading, found: Findings, store: StoreId) {
  require every extra in found.extras { unloading.has_room_for_extra(extra.store, extra.put_in) }
  require every extra in found.extras { not unloading.refused.has(extra.store) }
  claim unloading.listed_extras_in(store, found) <= unloading.extras_in(store)
}
