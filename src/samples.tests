// Stores and pages for the modules' tests to start from. A store goes on the test's own fake disk.
import ./density { Density }
import ./engine
import ./grid { Grid, Point }
import ./history { Change }
import ./pages { Page }
import ./store { Store }

// Makes an empty store, for a test that opens it for itself.
pub fn create_store(radius: Int, min_neighbors: Int, folder: Path = "db") {
  store.create(folder, Density { grid: Grid { radius }, min_neighbors })
}

// Makes a store and opens it to write. It has a report at each place, and those are numbered
// from 1.
pub fn new_store(
  radius: Int,
  min_neighbors: Int,
  places: [(Int, Int)] = [],
  folder: Path = "db",
) -> Store {
  create_store(radius, min_neighbors, folder)
  var db = store.open(folder, :writing)
  for at, (x, y) in places { _ = engine.record(edit db, :add(at + 1, Point { x, y })) }
  db
}

pub fn record_all(edit db: Store, changes: [Change]) {
  for change in changes { _ = engine.record(edit db, change) }
}

pub fn filled(word: Int) -> Page { List.filled(pages.page_words, word) }
