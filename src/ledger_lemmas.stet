// Lemmas that follow from the claims on Ledger.
part of ledger

// However a ledger came about, and whichever riders and hubs took part.
pub proof fn nothing_is_counted_twice(ledger: Ledger, id: Text) {
  claim deliveries(ledger.history, id) <= 1
  claim counts(ledger.history, id) <= deposits(ledger.history, id) <= 1
  claim repayments(ledger.history, id) <= 1
  claim ledger.riders.values().count(rider => rider.account.parcels.has(id))
      + deliveries(ledger.history, id)
    <= 1

  riders = ledger.riders.values()
  names = ledger.riders.keys()
  prove every index in 0..riders.size {
    riders[index].account.parcels.has(id) == (ledger.carriers.get(id) == names[index])
  } by {
    prove identical(riders[index], ledger.riders[names[index]])
    prove ledger.carries(names[index], id) == (ledger.carriers.get(id) == names[index])
  }

  at_most_one_carrier(riders, id)
}

proof fn at_most_one_carrier(riders: [Rider], parcel: Text) {
  require every later in 0..riders.size {
    every earlier in 0..later {
      not (riders[earlier].account.parcels.has(parcel)
        and riders[later].account.parcels.has(parcel))
    }
  }

  claim riders.count(rider => rider.account.parcels.has(parcel)) <= 1
}

internal proof fn parcel_is_in_one_place(ledger: Ledger, parcel: Text, name: Text, other: Text) {
  claim if ledger.carries(name, parcel) {
    not ledger.is_free(parcel)
      and not ledger.is_delivered(parcel)
      and (other == name or not ledger.carries(other, parcel))
  }
}

internal proof fn new_slips_await_nothing(ledger: Ledger, name: Text, slip: Text, now: Moment) {
  claim if deposits(ledger.history, slip) == 0 {
    not ledger.rider(name, now).account.deposits.has(slip)
  }

  // A rider who awaits its count adds one to the count in Ledger's claim.
  riders = ledger.riders.values()
  index = ledger.riders.keys().find(name) else return
  prove if riders[index].account.deposits.has(slip) {
    riders.count(rider => rider.account.deposits.has(slip)) > 0
  }
}
