// Counts the posts that a word or a phrase is in.

pub fn add_each<K: Key + Copy>(edit counts: Map<K, Int>, keys: Set<K>) {
  from keys

  claim every key: K {
    (counts.get(key) else 0) == ((old counts).get(key) else 0) + Int(keys.has(key))
  }

  for key in keys { counts.get_or_insert(key, 0) += 1 }
}
