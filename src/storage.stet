// Checks that a delivery fits the freezers, and any other store whose space is limited. A store's
// *extra* is the part of its own food that it can't hold, and goes in its overflow store. Amounts
// are in millionths of a litre, unless they're called `litres`.
part proofs/storage

import ./calendar { Sitting }
import ./camp { Camp, DeliveryId, Item, Litres, StoreId }
import ./shelf { Shelf, edible }

const one_litre: Litres = 1

// A delivery that won't fit a store. `litres` is what the store would have to hold, with the extras
// that are already in it, rounded up.
pub data Overfill { delivery: DeliveryId, at: Sitting, store: StoreId, litres: i128 }

// A store's extra, rounded up, which fits in its overflow store `put_in`.
pub data Extra { delivery: DeliveryId, at: Sitting, store: StoreId, litres: i128, put_in: StoreId }

// What the deliveries of one forecast have come to so far. Both lists are in order of arrival.
pub type Ledger {
  pub readonly overfills: List<Overfill> = [],
  pub readonly extras: List<Extra> = [],
  refused: Set<StoreId> = Set(),  // The stores whose extras are kept out of their overflow stores.
}
  claim every overfill in @overfills { overfill.litres > 0 }

pub fn Ledger.new() -> Ledger { Ledger {} }

pub spec fn Ledger.is_blank(self) -> Bool {
  @overfills.is_empty() and @extras.is_empty() and @refused.is_empty()
}

// Unloads a delivery before the meal `at`, and after what has expired is thrown out.
pub fn Ledger.unload(edit self, camp: Camp, shelves: [Shelf], delivery: DeliveryId, at: Sitting) {
  spec before = Unloading { camp, shelves, delivery, at, refused: old @refused }
  claim every store in 0..camp.stores.size { @refused.has(store) == before.should_refuse(store) }

  // All that the check finds, given those refusals, is added, and nothing else is.
  claim @has_recorded(old self, Unloading { ..before, refused: @refused }.check())

  var unloading = Unloading { camp, shelves, delivery, at, refused: @refused }
  unloading.refused = unloading.judge_extras()
  found = unloading.check()
  @overfills.append(found.overfills)
  @extras.append(found.extras)
  @refused = unloading.refused
}

// The stores as one delivery is checked. All that comes for the meal `at` is on the shelves.
data Unloading {
  camp: read Camp,
  shelves: [Shelf],
  delivery: DeliveryId,
  at: Sitting,
  refused: Set<StoreId>,
}

// Returns the stores whose extras are refused from now on.
fn Unloading.judge_extras(self) -> Set<StoreId> {
  claim every store in 0..@camp.stores.size { result.has(store) == @should_refuse(store) }

  var refused = Set<StoreId>()
  for store in 0..@camp.stores.size {
    invariant every other in 0..@camp.stores.size {
      refused.has(other) == (other < store and @should_refuse(other))
    }

    if @refuses(store) { _ = refused.add(store) }
  }

  refused
}

// An extra that's more than the whole overflow store holds is reported with its delivery, and takes
// no room there until its store is next supplied. That may be by another delivery for this meal.
// Nobody is told about the opening stock, so that's never refused.
fn Unloading.refuses(self, store: StoreId) -> Bool {
  claim result == @should_refuse(store)

  put_in = @camp.stores[store].overflow else return false
  was_refused = @refused.has(store)
  is_too_large = whole_litres(@extra(store)) > @camp.stores[put_in].litres

  // It's the same whether or not it's judged.

  // If judging it would change nothing, there's no need to go through the deliveries.
  if is_too_large == was_refused { return was_refused }
  if @supplies(store) or @any_delivery_supplies(store) { is_too_large } else { was_refused }
}

// The stores that a delivery won't fit, and those that it only fits with their overflow stores.
data Findings { overfills: List<Overfill> = [], extras: List<Extra> = [] }

// Checks each store that the delivery supplies. No other is held against it.
fn Unloading.check(self) -> Findings {
  proved require every store in 0..@camp.stores.size {
    if @refused.has(store) and @is_supplied(store) { @is_extra_too_large(store) }
  }

  // A delivery can't have its extra left out of account, and pass.
  claim every store in 0..@camp.stores.size {
    if @refused.has(store) and @is_supplied(store) { result.has_overfill(store) }
  }

  claim every overfill in result.overfills {
    overfill.delivery == @delivery
      and overfill.at == @at
      and overfill.litres > 0
      and @is_judged(overfill.store, :wont_fit(overfill.litres))
  }

  claim every extra in result.extras {
    extra.delivery == @delivery
      and extra.at == @at
      and @is_judged(extra.store, :extra_fits(extra.litres, extra.put_in))
  }

  claim every store in 0..@camp.stores.size {
    not @is_supplied(store) or @is_judged(store, :fits) or result.mentions(store)
  }

  // No overflow store is given more than it can hold beside its own food.
  claim every extra in result.extras {
    @exact_own_food(extra.put_in) + @listed_extras_in(extra.put_in, result)
      <= @capacity(extra.put_in)
  } by {
    listed_extras_take_room(self, result, extra.put_in)
  }

  // Where no store names an overflow store, each is judged by its own food alone.
  claim if @camp.stores.all(store => store.overflow is none) {
    result.extras.is_empty()
      and (every store in 0..@camp.stores.size {
        result.has_overfill(store) == (@is_supplied(store) and @exact_extra(store) > 0)
      })
      and every overfill in result.overfills {
        overfill.litres == @exact_own_food(overfill.store).ceil_div(1_000_000)
      }
  }

  supplied = List.filled_by(@camp.stores.size, store => @supplies(store))
  extras = List.filled_by(@camp.stores.size, store => @stored_extra(store))

  // If there's no room for this delivery's own extras, that's held against the stores they're from.
  earlier = List.filled_by(extras.size, store => if supplied[store] { 0 } else { extras[store] })

  var found = Findings {}
  for store in 0..@camp.stores.size {
    invariant every done in 0..store {
      not @is_supplied(done) or @is_judged(done, :fits) or found.mentions(done)
    }

    if not supplied[store] { continue }
    already_in = @total_put_in(store, earlier)
    prove already_in == @earlier_extras_in(store)
    match @fit(store, extras, already_in) {
      :fits => {}
      :extra_fits(litres, put_in) =>
        found.extras.push(Extra { delivery: @delivery, at: @at, store, litres, put_in })
      :wont_fit(litres) =>
        found.overfills.push(Overfill { delivery: @delivery, at: @at, store, litres })
    }
  }

  found
}

type Fit = fits | extra_fits(litres: i128, put_in: StoreId) | wont_fit(litres: i128)

// `extras` has each store's stored extra, and `already_in` is how much of those was in this store
// before the delivery. That stays there, since an extra is never passed on.
fn Unloading.fit(self, store: StoreId, extras: [i128], already_in: i128) -> Fit {
  proved require already_in >= 0 and extras.size == @camp.stores.size
  proved require every from, amount in extras { amount == @exact_stored_extra(from) }
  claim @is_right_fit(store, already_in, result)

  limit = @camp.stores[store]
  litres = whole_litres(@own_food(store) + already_in)
  if litres <= limit.litres { return :fits }

  put_in = limit.overflow else return :wont_fit(litres)
  room = @camp.stores[put_in].litres
  extra_litres = litres - limit.litres
  if already_in > 0 or extra_litres > room { return :wont_fit(litres) }

  in_all = @own_food(put_in) + @total_put_in(put_in, extras)
  if whole_litres(in_all) <= room { :extra_fits(extra_litres, put_in) } else { :wont_fit(litres) }
}

// True if this delivery brings more than 0 of an item that's kept in the store, in date.
fn Unloading.supplies(self, store: StoreId) -> Bool {
  claim result == @is_supplied(store)

  @camp.deliveries[@delivery].goods.any(goods => {
    goods.units > 0 and goods.expires >= @at.day and @camp.items[goods.item].space?.store == store
  })
}

// The same, for any of this meal's deliveries, which it sees from the shelves.
fn Unloading.any_delivery_supplies(self, store: StoreId) -> Bool {
  claim result == @is_supplied_by_any_delivery(store)

  for id, item in @camp.items {
    if item.space?.store == store and @shelves[id].lots.any(lot => lot.comes_in_date(@at)) {
      return true
    }
  }

  false
}

fn Unloading.own_food(self, store: StoreId) -> i128 {
  claim result >= 0 and result == @exact_own_food(store)

  var total: i128 = 0
  for id, item in @camp.items {
    invariant total >= 0 and total == @room_for(@camp.items[..id], store)

    if item.space is some(space) and space.store == store {
      total += i128(@shelves[id].on_hand(@at)) * space.each_unit.units
    }
  }

  total
}

fn Unloading.extra(self, store: StoreId) -> i128 {
  claim result == @exact_extra(store)

  max(@own_food(store) - i128(@camp.stores[store].litres) * one_litre.units, 0)
}

// Returns the store's extra if that's in an overflow store, whether or not it fits there.
fn Unloading.stored_extra(self, store: StoreId) -> i128 {
  claim result == @exact_stored_extra(store)

  if @camp.stores[store].overflow is none or @refused.has(store) { 0 } else { @extra(store) }
}

// Adds up the `extras` of the stores whose overflow store is `put_in`.
fn Unloading.total_put_in(self, put_in: StoreId, extras: [i128]) -> i128 {
  proved require extras.size == @camp.stores.size
  claim result == range_list(0, @camp.stores.size).sum(from => {
    if @camp.stores[from].overflow == put_in { extras[from] } else { 0 }
  })

  var total: i128 = 0
  for store, limit in @camp.stores {
    if limit.overflow == put_in { total += extras[store] }
  }

  total
}

fn whole_litres(amount: i128) -> i128 { (amount + one_litre.units - 1) / one_litre.units }
