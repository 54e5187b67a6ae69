// The crew goes by names, so two extras can't share one, and nor can two houses, or two rooms in a
// house.
import server/store
import ../share/names { key_of }

// Whether any of these rows has the name, apart from the one that's being given it.
pub fn is_taken<K: store.SavedKey + Equal, V: Copy + Owned>(
  name: Str,
  take rows: store.Iter<K, V>,
  own_key: K,
  name_of: fn(V) -> Str,
) -> Bool {
  wanted = key_of(name)
  for row in take rows {
    if row.key() != own_key and key_of(name_of(row.value())) == wanted { return true }
  }

  false
}
