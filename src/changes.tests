// Each kind of change, made and committed as its command would. The tests of several modules share
// these, and their store is the folder `books` unless they name another.
import ./closing
import ./engine { RatesEdited }
import ./rates { Rate }
import ./removal { BatchRemoved }
import ./sales { Sale }
import ./scope { Day }
import ./store { Site, change }

// Segments are tiny here, so that a few sales fill several.
pub fn add_batch(added: [Sale], source: Str = "test", folder: Path = "books") {
  _ = change(Site(folder), (edit store) => {
    engine.add_batch(edit store, source, added, segment_size: 2)
  })
}

pub fn remove_batch(number: Int) -> BatchRemoved {
  change(Site("books"), (edit store) => removal.remove_batch(edit store, number))
}

pub fn set_rates(given: [Rate], folder: Path = "books") -> RatesEdited {
  change(Site(folder), (edit store) => engine.set_rates(edit store, given))
}

pub fn remove_rates(ids: [Text]) -> RatesEdited {
  change(Site("books"), (edit store) => engine.remove_rates(edit store, ids))
}

// Today is 31 January 1970.
pub fn close(through: Day) {
  _ = change(Site("books"), (edit store) => closing.close(edit store, through, today: 30))
}
