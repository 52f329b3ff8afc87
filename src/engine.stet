// The operations on a store.
import ./layout { RateFile }
import ./rates { Rate }
import ./store { Store }

pub fn stored_rates(store: Store) -> List<Rate> {
  file = store.manifest.rates else return []
  store.read(file).rates
}

pub data RatesEdited { rate_count: Int }

pub fn edit_rates<E>(
  edit store: Store,
  make_edit: fn([Rate]) -> List<Rate> fails E,
) -> RatesEdited {
  after = make_edit(stored_rates(store))
  store.manifest.rates = store.write(RateFile { rates: after })
  RatesEdited { rate_count: after.size }
}
