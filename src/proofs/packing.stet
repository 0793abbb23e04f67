// Lemmas for the proof that unpacking undoes packing.
part of packing

spec fn is_clear_from(key: [u64], at: Int) -> Bool {
  every place in at..64 * key.size { not bit_of(key, place) }
}

proof fn key_spells_one_body<m>(
  packing: Packing,
  key: [u64],
  at: Int,
  one: Body<m>,
  other: Body<m>,
) {
  require packing.spells_body(key, at, one), packing.spells_body(key, at, other)
  claim one == other

  words_are_equal(u64(one.length), u64(other.length))
  bits_are_equal(one.turns, other.turns)
}

proof fn key_spells_one_state<m>(packing: Packing, key: [u64], one: State<m>, other: State<m>) {
  require packing.spells(key, one), packing.spells(key, other)
  claim one == other

  key_spells_one_body(packing, key, 0, one.bodies[0], other.bodies[0])
  key_spells_one_body(packing, key, packing.size_of(one.bodies[0]), one.bodies[1], other.bodies[1])
  bits_are_equal(one.uneaten, other.uneaten)
}

proof fn empty_field_is_zero<m>(packing: Packing, key: [u64], body: Body<m>) {
  require key.size == 0 or key[0] == 0
  claim if packing.spells_body(key, 0, body) { body.length == 0 }
}
