// Checks that a delivery fits the freezers, and any other store whose space is limited.
import ./calendar { Sitting }
import ./camp { Camp, DeliveryId, Item, Litres, StoreId }
import ./shelf { Shelf, edible }

// `litres` is what the store would have to hold, rounded up.
pub data Overflow { delivery: DeliveryId, at: Sitting, store: StoreId, litres: i128 }

// `litres` is how much a store can't hold, rounded up, and is put in its overflow store.
pub data Extra { delivery: DeliveryId, at: Sitting, store: StoreId, litres: i128, put_in: StoreId }

// The stores that a delivery won't fit, and those that it only fits with their overflow stores.
pub data Unloading { overflows: List<Overflow> = [], extras: List<Extra> = [] }

// How many millionths of a litre the food that's in date takes up in a store.
spec fn microlitres(items: [Item], shelves: [Shelf], store: Int, at: Sitting) -> Int {
  range_list(0, items.size).sum(id => {
    if items[id].space is some(space) and space.store == store and shelves.get(id) is some(shelf) {
      edible(shelf.lots, at) * space.each_unit.units
    } else {
      0
    }
  })
}

spec fn overfills(
  camp: Camp,
  shelves: [Shelf],
  delivery: DeliveryId,
  at: Sitting,
  store: Int,
) -> Bool {
  camp.stores.get(store) is some(limit)
    and microlitres(camp.items, shelves, store, at) > 1_000_000 * limit.litres
    and camp.deliveries.get(delivery) is some(truck)
    and any goods in truck.goods {
      goods.units > 0
        and goods.expires >= at.day
        and camp.items.get(goods.item) is some(item)
        and item.space is some(space)
        and space.store == store
    }
}

// True if a store names an overflow store that can hold its extra.
spec fn has_room(camp: Camp, shelves: [Shelf], at: Sitting, store: Int) -> Bool {
  camp.stores.get(store) is some(limit)
    and limit.overflow is some(put_in)
    and camp.stores.get(put_in) is some(other)
    and microlitres(camp.items, shelves, store, at) <= 1_000_000 * (limit.litres + other.litres)
}

// The delivery is unloaded before the meal `at`, and after what has expired is thrown out. A store
// that it brings nothing for isn't held against it.
pub fn unload(camp: Camp, shelves: [Shelf], delivery: DeliveryId, at: Sitting) -> Unloading {
  claim every store in 0..camp.stores.size {
    (any overflow in result.overflows { overflow.store == store })
      == (overfills(camp, shelves, delivery, at, store) and not has_room(camp, shelves, at, store))
  }

  claim every overflow in result.overflows {
    overflow.delivery == delivery
      and overflow.at == at
      and overflow.litres > 0
      and overflow.litres
        == microlitres(camp.items, shelves, overflow.store, at).ceil_div(1_000_000)
  }

  var found = Unloading {}
  for store, limit in camp.stores {
    invariant every overflow in found.overflows {
      overflow.store < store and overfills(camp, shelves, delivery, at, overflow.store)
    }

    adds_to_it = camp.deliveries[delivery].goods.any(goods => {
      goods.units > 0 and goods.expires >= at.day and camp.items[goods.item].space?.store == store
    })

    if not adds_to_it { continue }

    litres = litres_held(camp, shelves, store, at)
    extra = litres - limit.litres
    if extra <= 0 { continue }
    if limit.overflow is some(put_in) and extra <= camp.stores[put_in].litres {
      found.extras.push(Extra { delivery, at, store, litres: extra, put_in })
    } else {
      found.overflows.push(Overflow { delivery, at, store, litres })
    }
  }

  found
}

fn litres_held(camp: Camp, shelves: [Shelf], store: StoreId, at: Sitting) -> i128 {
  claim result == microlitres(camp.items, shelves, store, at).ceil_div(1_000_000)

  one_litre: Litres = 1
  var total: i128 = 0
  for id, item in camp.items {
    invariant total >= 0 and total == microlitres(camp.items[..id], shelves, store, at)

    if item.space is some(space) and space.store == store {
      total += i128(shelves[id].on_hand(at)) * space.each_unit.units
    }
  }

  (total + one_litre.units - 1) / one_litre.units
}
