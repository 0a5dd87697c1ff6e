// Checks that a delivery fits the freezers, and any other store whose space is limited.
import ./calendar { Sitting }
import ./camp { Camp, DeliveryId, Litres, StoreId }
import ./shelf { Shelf }

// `litres` is what the store would have to hold, rounded up.
pub data Overflow { delivery: DeliveryId, at: Sitting, store: StoreId, litres: i128 }

// The delivery is unloaded before the meal `at`, and after what has expired is thrown out. A store
// that it brings nothing for isn't held against it.
pub fn overflows(
  camp: Camp,
  shelves: [Shelf],
  delivery: DeliveryId,
  at: Sitting,
) -> List<Overflow> {
  var found = List<Overflow>()
  for store, limit in camp.stores {
    adds_to_it = camp.deliveries[delivery].goods.any(goods => {
      goods.units > 0 and goods.expires >= at.day and camp.items[goods.item].space?.store == store
    })

    if not adds_to_it { continue }

    litres = litres_held(camp, shelves, store, at)
    if litres > limit.litres { found.push(Overflow { delivery, at, store, litres }) }
  }

  found
}

fn litres_held(camp: Camp, shelves: [Shelf], store: StoreId, at: Sitting) -> i128 {
  one_litre: Litres = 1
  var total: i128 = 0
  for id, item in camp.items {
    if item.space is some(space) and space.store == store {
      total += i128(shelves[id].on_hand(at)) * space.each_unit.units
    }
  }

  (total + one_litre.units - 1) / one_litre.units
}
