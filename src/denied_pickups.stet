// The pickups that were denied. Any of them may have gone out all the same, so each rider's latest
// is kept until someone reports from the customer's door.
import ./money { Amount }

// `number` is how many pickups were denied before this one.
pub data DeniedPickup { at: Moment, price: Amount, number: Size }

pub type DeniedPickups {
  by_parcel: Map<Text, Map<Text, DeniedPickup>> = Map(),  // And then by rider.
  pub readonly count: Size = 0,  // Of all that were ever denied, even if they're no longer kept.
}
  claim every parcel: Text {
    every rider: Text {
      if @get(parcel, rider) is some(pickup) { pickup.number < @count }
    }
  }

pub fn DeniedPickups.new() -> DeniedPickups { DeniedPickups {} }

pub fn DeniedPickups.get(self, parcel: Str, rider: Str) -> DeniedPickup? {
  (try @by_parcel.get(parcel)).get(rider)
}

pub fn DeniedPickups.put(edit self, parcel: Str, rider: Str, at: Moment, price: Amount) {
  spec pickup = DeniedPickup { at, price, number: old @count }

  claim @count == old @count + 1
  claim every id: Text {
    every name: Text {
      @get(id, name)
        == if id == parcel and name == rider { some(pickup) } else { (old self).get(id, name) }
    }
  }

  @by_parcel.get_or_insert(parcel, Map()).set(rider, DeniedPickup { at, price, number: @count })
  @count += 1
}

pub fn DeniedPickups.remove(edit self, parcel: Str, rider: Str) {
  claim every id: Text {
    every name: Text {
      @get(id, name) == if id == parcel and name == rider { none } else { (old self).get(id, name) }
    }
  }

  edit by_rider = @by_parcel.get(parcel) else return
  by_rider.swap_remove(rider)
}

pub fn DeniedPickups.remove_all(edit self, parcel: Str) {
  claim every id: Text {
    every name: Text {
      @get(id, name) == if id == parcel { none } else { (old self).get(id, name) }
    }
  }

  @by_parcel.swap_remove(parcel)
}
