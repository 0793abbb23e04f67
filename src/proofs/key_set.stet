// Lemmas for the proof that a set drops only the keys that it has had before.
part of key_set

spec fn all_come_from(words: [u64], known: [u64], fresh: [u64]) -> Bool {
  every word in words { word == 0 or known.has(word) or fresh.has(word) }
}

proof fn one_word_is_listed(keys: [u64], key: [u64]) {
  require key.size == 1
  claim lists(keys, key) == keys.has(key[0])
}

proof fn key_is_listed(keys: [u64], index: Int, key: [u64]) {
  require is_key_number(keys, index, key), key.size > 0
  claim lists(keys, key)
}

proof fn appending_lists_it(keys: [u64], count: Int, new: [u64], key: [u64]) {
  require keys.size == count * new.size, count >= 0, key.size == new.size, new.size > 0
  claim if lists(keys, key) or key == new { lists(keys + new, key) }
}
