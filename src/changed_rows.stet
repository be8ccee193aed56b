// What one change to the store has done to a table. `Table.all_changes` reads just the rows that
// changed, however large the table is, but it only says whether they all pass a test.
import server/store { Indexes, Place, SavedKey, Table }

// Visits each row that was added, edited or removed, with what it is now.
pub fn for_each_changed<K: SavedKey, V: Equal + Copy + Owned, In: Place<V>, By: Indexes<K, V>>(
  before: Table<K, V, In, By>,
  after: Table<K, V, In, By>,
  visit: fn(K, V?),
) {
  // Every row passes, so none is skipped or tested twice.
  _ = after.all_changes(before, (key, _, now) => {
    visit(key, now)
    true
  })
}

pub fn is_unchanged<K: SavedKey, V: Equal + Copy + Owned>(
  before: Table<K, V>,
  after: Table<K, V>,
) -> Bool {
  // No row passes, so this stops at the first that changed.
  after.all_changes(before, (_, _, _) => false)
}
