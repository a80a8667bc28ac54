// How a flaw in the keys of a user's list is reported.
import ./sorting { Flaw, are_usable, is_first_flaw }

pub type Side = old_list | new_list

pub type BadKey =
  | duplicate(Side, Size, Size)  // The items at these two positions have the same key.
  | unordered(Side, Size)        // This item's key isn't equal to itself, as a NaN isn't.

pub BadKey is Shown {
  fn text(self) -> Text {
    match self {
      :duplicate(side, first, second) =>
        "items {first} and {second} of the {side_name(side)} list have the same key"
      :unordered(side, at) =>
        "item {at} of the {side_name(side)} list has a key that can't be ordered"
    }
  }
}

table side_name(side: Side) -> Str {
  :old_list => "old"
  :new_list => "new"
}

// This isn't a method of BadKey, since the package's users would see that.
pub fn in_list(side: Side, flaw: Flaw) -> BadKey {
  match flaw {
    :duplicate(first, second) => :duplicate(side, first, second)
    :unordered(at) => :unordered(side, at)
  }
}

// Whether this is the bad key that a refusal has to report. The old list's comes first.
pub spec fn is_reported<K: Ordered>(old_keys: [K], new_keys: [K], bad_key: BadKey) -> Bool {
  if are_usable(old_keys) {
    is_first_bad_key(new_keys, :new_list, bad_key)
  } else {
    is_first_bad_key(old_keys, :old_list, bad_key)
  }
}

// Whether this names the given side, and the first flaw in its keys.
pub spec fn is_first_bad_key<K: Ordered>(keys: [K], side: Side, bad_key: BadKey) -> Bool {
  match bad_key {
    :unordered(its_side, at) => its_side == side and is_first_flaw(keys, :unordered(at))
    :duplicate(its_side, first, second) =>
      its_side == side and is_first_flaw(keys, :duplicate(first, second))
  }
}
