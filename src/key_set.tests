// With few values for each word, many keys are repeated, and many differ in only one word.
type Word = Int where 0 <= it <= 5

test "it adds the same keys as the built-in Set" (batches: List<List<[Word; 3]>>) {
  words = each(1, 2, 3)
  var set = KeySet.new(words), model = Set<List<u64>>()
  for batch in batches {
    var keys = List<u64>(), added = List<u64>(), expected = List<u64>()
    for drawn in batch {
      key = List.filled_by(words, i => u64(drawn[i] + Int(i == 0)))
      keys.extend(key)
      if not model.has(key) { expected.extend(key) }
      model.add(key)
    }

    foreseen = set.bytes_after(batch.size)
    set.add_all(keys, edit added)
    expect added == expected and set.size == model.size and set.bytes() == foreseen
  }
}

test "growing loses no key" {
  words = each(1, 2, 3)
  keys = List.filled_by(5000 * words, i => u64(i + 1))
  var set = KeySet.new(words), added = List<u64>()
  for batch in keys.repeat(2).chunks(each(10, 5000) * words) { set.add_all(batch, edit added) }
  expect added == keys and set.size == 5000
}

test "a lookup wraps around from the last slot to the first" {
  (words, room) = each((1, group_size), (2, 1))
  var set = KeySet.new(words), added = List<u64>()
  colliding = List
    .filled_by(200, i => List.filled(words, u64(i + 1)))
    .filter(key => home_slot(key, initial_slot_bits) == 16 - room)
  keys = colliding[..room + 2]
  for key in keys.repeat(2) { set.add_all(key, edit added) }
  expect added == keys.flatten() and set.table[..2 * words] == keys[room..].flatten()
}

test "a table that's three quarters full doesn't double for a batch of repeats" {
  keys = List.filled_by(3 << 10, i => u64(i + 1))
  var set = KeySet.new(1), added = List<u64>()
  set.add_all(keys, edit added)
  expect set.bytes_after(200) == 8 * (4 << 10)
}
