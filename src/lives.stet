// What's remembered of each name that has been removed, so that an edit of the item that had it
// isn't merged into a later one.
import server/store
import ./items { Delta }

part specs/lives

// For one kind of item. A name's lives are numbered by how many times it had been removed, so a
// removal disowns any number of versions without visiting them.
pub type Lives<T: store.SavedKey> {
  removals: store.Table<Text, Int> = store.Table(),

  // Each earlier version of a reused name's items, with the last life in which it stood.
  versions: store.Table<(Text, T), Int> = store.Table(),
}

pub Lives<T: store.SavedKey + store.Row> is store.Tables

pub fn Lives.new<T: store.SavedKey>() -> Lives<T> { Lives {} }

// Whether the name has been used again, by an item that has never been as `from` has it.
pub fn Lives.is_of_another_item<T: store.SavedKey + Equal + Copy>(
  self,
  wanted: Delta<T>,
  current: T?,
) -> Bool {
  (some(from), some(now)) = (wanted.from, current) else return false
  life = @removals.get(wanted.name) else return false
  from != now and @versions.get((wanted.name, from)) != life
}

// It has to be a merged change, since only then is `from` the item as it stood.
pub fn Lives.record<T: store.SavedKey + Equal + Copy>(edit self, made: Delta<T>) {
  was = made.from else return
  if made.to is none {
    @removals.put(made.name, (@removals.get(made.name) else 0) + 1)
  } else if @removals.get(made.name) is some(life) {
    @versions.put((made.name, was), life)
  }
}
