// What has to be remembered of a name, and which edits that rules out. Only claims use these.
part of lives

pub spec fn Lives.was_removed<T: store.SavedKey>(self, name: Text) -> Bool {
  @removals.row(name) is not none
}

// Since the name's last removal, its item has stood just so, and has then been edited.
pub spec fn Lives.has_stood<T: store.SavedKey>(self, name: Text, version: T) -> Bool {
  @was_removed(name) and @versions.row((name, version)) == @removals.row(name)
}

// No version is from a life that's still to come.
pub spec fn Lives.is_sound<T: store.SavedKey>(self) -> Bool {
  every name: Text, version: T {
    if @versions.row((name, version)) is some(life) {
      @removals.row(name) is some(latest) and life <= latest
    }
  }
}

// This is what gives the first two their meaning. A removal is remembered for good, and disowns all
// of its name's versions. Any other edit of a reused name adds the version that it started from.
pub spec fn Lives.follows<T: store.SavedKey + Equal>(
  self,
  before: Lives<T>,
  made: Delta<T>,
) -> Bool {
  every name: Text, version: T {
    (was_removed, had_stood) = (before.was_removed(name), before.has_stood(name, version))
    if name != made.name {
      @was_removed(name) == was_removed and @has_stood(name, version) == had_stood
    } else if made.to is none {
      @was_removed(name) and not @has_stood(name, version)
    } else {
      @was_removed(name) == was_removed
        and @has_stood(name, version) == (had_stood or (was_removed and made.from == version))
    }
  }
}

// The name has been removed and used again, and `from` is neither how the present item stands nor
// how it has stood.
pub spec fn Lives.rules_out<T: store.SavedKey + Equal>(
  self,
  wanted: Delta<T>,
  current: T?,
) -> Bool {
  @was_removed(wanted.name)
    and current is not none
    and wanted.from is some(from)
    and not (current == from or @has_stood(wanted.name, from))
}
