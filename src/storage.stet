// Checks that a delivery fits the freezers, and any other store whose space is limited.
part proofs/storage

import ./calendar { Sitting }
import ./camp { Camp, DeliveryId, Item, Litres, Store, StoreId }
import ./shelf { Shelf, edible }

const one_litre: Litres = 1

// `litres` is what the store would have to hold, with the extras that are already in it, rounded
// up.
pub data Overfill { delivery: DeliveryId, at: Sitting, store: StoreId, litres: i128 }

// `litres` is how much a store can't hold, rounded up, and is put in its overflow store.
pub data Extra { delivery: DeliveryId, at: Sitting, store: StoreId, litres: i128, put_in: StoreId }

// The stores that a delivery won't fit, and those that it only fits with their overflow stores.
// `refused` says of each store whether its extra is now kept out of its overflow store.
pub data Unloading { overfills: List<Overfill> = [], extras: List<Extra> = [], refused: List<Bool> }

// The delivery is unloaded before the meal `at`, and after what has expired is thrown out. A store
// that it brings nothing for isn't held against it. `was_refused` is as the last delivery left it.
pub fn unload(
  camp: Camp,
  shelves: [Shelf],
  delivery: DeliveryId,
  at: Sitting,
  was_refused: [Bool],
) -> Unloading {
  require was_refused.size == camp.stores.size
  claim result.refused.size == camp.stores.size
  claim every store in 0..camp.stores.size {
    result.refused[store] == should_refuse(camp, shelves, delivery, at, store, was_refused[store])
  }

  // A delivery can't have its extra left out of account, and pass.
  claim every store in 0..camp.stores.size {
    if result.refused[store] and is_added_to(camp, delivery, at, store) {
      any overfill in result.overfills { overfill.store == store }
    }
  }

  claim every overfill in result.overfills {
    overfill.delivery == delivery
      and overfill.at == at
      and overfill.litres > 0
      and is_judged(
        camp,
        shelves,
        result.refused,
        delivery,
        at,
        overfill.store,
        :too_full(overfill.litres),
      )
  }

  claim every extra in result.extras {
    extra.delivery == delivery
      and extra.at == at
      and is_judged(
        camp,
        shelves,
        result.refused,
        delivery,
        at,
        extra.store,
        :spills(extra.litres, extra.put_in),
      )
  }

  claim every store in 0..camp.stores.size {
    not is_added_to(camp, delivery, at, store)
      or is_judged(camp, shelves, result.refused, delivery, at, store, :fits)
      or result.mentions(store)
  }

  // No overflow store is given more than it can hold beside its own food.
  claim every extra in result.extras {
    microlitres(camp.items, shelves, extra.put_in, at)
        + result.sent(camp, shelves, at, extra.put_in)
      <= capacity(camp, extra.put_in)
  } by {
    listed_extras_take_room(result, camp, shelves, at, extra.put_in)
  }

  // Where no store names an overflow store, each is judged by its own food alone.
  claim if camp.stores.all(store => store.overflow is none) {
    result.extras.is_empty()
      and (every store in 0..camp.stores.size {
        (any overfill in result.overfills { overfill.store == store })
          == (is_added_to(camp, delivery, at, store) and excess(camp, shelves, at, store) > 0)
      })
      and every overfill in result.overfills {
        overfill.litres == microlitres(camp.items, shelves, overfill.store, at).ceil_div(1_000_000)
      }
  }

  gets_some = List.filled_by(camp.stores.size, store => brings_some(camp, delivery, at, store))
  refused = List.filled_by(camp.stores.size, store => {
    is_refused(camp, shelves, delivery, at, store, was_refused[store])
  })

  spills = List.filled_by(camp.stores.size, store => {
    if refused[store] { 0 } else { spill(camp, shelves, at, store) }
  })

  // If there's no room for this delivery's own extras, that's held against the stores they're from.
  earlier = List.filled_by(spills.size, store => if gets_some[store] { 0 } else { spills[store] })

  var found = Unloading { refused }
  for store in 0..camp.stores.size {
    invariant every done in 0..store {
      not is_added_to(camp, delivery, at, done)
        or is_judged(camp, shelves, found.refused, delivery, at, done, :fits)
        or found.mentions(done)
    }

    if not gets_some[store] { continue }
    lodged = taken_in(camp.stores, earlier, store)
    prove lodged == lodgers(camp, shelves, found.refused, delivery, at, store)
    match fit(camp, shelves, proof_only(found.refused), at, store, spills, lodged) {
      :fits => {}
      :spills(litres, put_in) => found.extras.push(Extra { delivery, at, store, litres, put_in })
      :too_full(litres) => found.overfills.push(Overfill { delivery, at, store, litres })
    }
  }

  found
}

fn brings_some(camp: Camp, delivery: DeliveryId, at: Sitting, store: StoreId) -> Bool {
  claim result == is_added_to(camp, delivery, at, store)

  camp.deliveries[delivery].goods.any(goods => {
    goods.units > 0 and goods.expires >= at.day and camp.items[goods.item].space?.store == store
  })
}

type Fit = fits | spills(litres: i128, put_in: StoreId) | too_full(litres: i128)

// `lodged` is the microlitres of other stores' extras that are already in this one. They stay
// there, since an extra is never passed on.
fn fit(
  camp: Camp,
  shelves: [Shelf],
  refused: ProofOnly<List<Bool>>,
  at: Sitting,
  store: StoreId,
  spills: [i128],
  lodged: i128,
) -> Fit {
  proved require lodged >= 0 and spills.size == camp.stores.size
  proved require every from, amount in spills { is_spill(camp, shelves, refused, at, from, amount) }
  claim result.is_right(camp, shelves, refused, at, store, lodged)

  limit = camp.stores[store]
  litres = whole_litres(microlitres_held(camp, shelves, at, store) + lodged)
  if litres <= limit.litres { return :fits }

  put_in = limit.overflow else return :too_full(litres)
  room = camp.stores[put_in].litres
  extra = litres - limit.litres
  if lodged > 0 or extra > room { return :too_full(litres) }

  in_all = microlitres_held(camp, shelves, at, put_in) + taken_in(camp.stores, spills, put_in)
  if whole_litres(in_all) <= room { :spills(extra, put_in) } else { :too_full(litres) }
}

// Returns how many microlitres of its own food a store has for its overflow store.
fn spill(camp: Camp, shelves: [Shelf], at: Sitting, store: StoreId) -> i128 {
  claim result
    == if camp.stores[store].overflow is none { 0 } else { excess(camp, shelves, at, store) }

  limit = camp.stores[store]
  if limit.overflow is none { return 0 }
  max(microlitres_held(camp, shelves, at, store) - i128(limit.litres) * one_litre.units, 0)
}

// An extra that's more than the whole overflow store holds is reported with its delivery, and takes
// no room there until its store is next supplied. That may be by another delivery for this meal,
// since they're all on the shelves together. Nobody is told about the opening stock, so that's
// never refused.
fn is_refused(
  camp: Camp,
  shelves: [Shelf],
  delivery: DeliveryId,
  at: Sitting,
  store: StoreId,
  was_refused: Bool,
) -> Bool {
  claim result == should_refuse(camp, shelves, delivery, at, store, was_refused)

  put_in = camp.stores[store].overflow else return false
  if not brings_some(camp, delivery, at, store) and not has_new_lot(camp, shelves, at, store) {
    return was_refused
  }

  whole_litres(spill(camp, shelves, at, store)) > camp.stores[put_in].litres
}

fn has_new_lot(camp: Camp, shelves: [Shelf], at: Sitting, store: StoreId) -> Bool {
  claim result == is_restocked(camp, shelves, at, store)

  for id, item in camp.items {
    if item.space?.store == store and shelves[id].lots.any(lot => lot.comes_in_date(at)) {
      return true
    }
  }

  false
}

// Adds up the spills of the stores that overflow into `host`.
fn taken_in(stores: [Store], spills: [i128], host: StoreId) -> i128 {
  proved require spills.size == stores.size
  claim result == range_list(0, stores.size).sum(from => {
    if stores[from].overflow == host { spills[from] } else { 0 }
  })

  var total: i128 = 0
  for store, limit in stores {
    if limit.overflow == host { total += spills[store] }
  }

  total
}

fn microlitres_held(camp: Camp, shelves: [Shelf], at: Sitting, store: StoreId) -> i128 {
  claim result >= 0 and result == microlitres(camp.items, shelves, store, at)

  var total: i128 = 0
  for id, item in camp.items {
    invariant total >= 0 and total == microlitres(camp.items[..id], shelves, store, at)

    if item.space is some(space) and space.store == store {
      total += i128(shelves[id].on_hand(at)) * space.each_unit.units
    }
  }

  total
}

fn whole_litres(amount: i128) -> i128 { (amount + one_litre.units - 1) / one_litre.units }
