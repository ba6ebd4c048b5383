// Helpers for any table of the shared state.
import shared_state { Table }

// A copy that has only the room that its rows need. A table keeps the room that it once had.
pub fn rebuilt<K: Key + Copy + Owned, V: Copy + Owned>(rows: Table<K, V>) -> Table<K, V> {
  claim every key: K { identical(result.get(key), rows.get(key)) }

  var copied = Table<K, V>()
  keys = all_keys(rows)
  for at, key in keys {
    invariant every other: K {
      identical(copied.get(other), if keys[..at].has(other) { rows.get(other) } else { none })
    }

    copied.put(key, rows.at(key))
  }

  copied
}

// `Table.keys`, in a form that the prover can follow.
pub fn all_keys<K: Key + Copy + Owned, V: Copy + Owned>(rows: Table<K, V>) -> List<K> {
  claim every key: K { result.has(key) == rows.has(key) }

  rows.keys_where((_, _) => true)
}
