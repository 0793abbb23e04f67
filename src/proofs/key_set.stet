// Lemmas for the proof that a set drops only the keys that it has had before.
part of key_set

spec fn all_come_from(words: [u64], known: [u64], fresh: [u64]) -> Bool {
  every word in words { word == 0 or known.has(word) or fresh.has(word) }
}

proof fn one_word_is_listed(keys: [u64], key: [u64]) {
  require key.size == 1
  claim lists(keys, key) == keys.has(key[0])

  unfold lists(keys, key)
  prove every i in 0..keys.size { is_key_number(keys, i, key) == (keys[i] == key[0]) }
}

proof fn key_is_listed(keys: [u64], index: Int, key: [u64]) {
  require is_key_number(keys, index, key), key.size > 0
  claim lists(keys, key)
}

proof fn appending_lists_it(keys: [u64], count: Int, new: [u64], key: [u64]) {
  require keys.size == count * new.size, count >= 0, key.size == new.size, new.size > 0
  claim if lists(keys, key) or key == new { lists(keys + new, key) }

  key_is_listed(keys + new, count, new)
  unfold lists(keys, key)
  prove every i in 0..keys.size {
    if is_key_number(keys, i, key) { lists(keys + new, key) }
  } by {
    key_is_listed(keys + new, i, key)
  }
}

proof fn storing_lists_no_other(after: [u64], before: [u64], slot: Int, new: [u64], key: [u64]) {
  require after.size == before.size,
    is_key_number(after, slot, new),
    key.size == new.size,
    new.size > 0
  require every at in 0..after.size {
    slot * new.size <= at < (slot + 1) * new.size or after[at] == before[at]
  }

  claim if lists(after, key) { lists(before, key) or key == new }

  unfold lists(after, key)
  prove every i in 0..after.size {
    if i != slot and is_key_number(after, i, key) { lists(before, key) }
  } by {
    prove (i + 1) * key.size <= slot * key.size or (slot + 1) * key.size <= i * key.size
    key_is_listed(before, i, key)
  }
}
