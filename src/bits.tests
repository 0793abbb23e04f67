type Place = Int where 0 <= it < 192

fn bits_at(places: [Place]) -> Bits<3> {
  var bits = Bits.empty<3>()
  for place in places { bits.add(place) }
  bits
}

fn places_of(bits: Bits<3>) -> List<Int> {
  var places = List<Int>()
  bits.each_set(place => places.push(place))
  places
}

test "Bits agree with a list of places" (first: List<Place>, second: List<Place>) {
  one = bits_at(first)
  other = bits_at(second)
  all = List.filled_by(192, i => i)
  expect places_of(one) == all.filter(i => first.any(place => place == i))
  expect places_of(one) == all.filter(i => one.has(i))
  expect one.union(other) == bits_at(first + second)
  expect one.overlaps(other) == first.any(place => second.has(place))
  expect places_of(one.common(other)) == places_of(one).filter(i => other.has(i))
  expect one.count() == places_of(one).size and one.is_empty() == first.is_empty()
  expect first.all(place => Bits.only<3>(place) == bits_at([place]))

  var rest = copy one
  for place in second { rest.remove(place) }
  expect places_of(rest) == places_of(one).filter(i => not other.has(i))
  expect one.without(other) == rest
}

test "a shift carries from one word to the next, and drops what passes the end" {
  expect places_of(bits_at([0, 62, 63, 127, 190, 191]).shifted(1)) == [1, 63, 64, 128, 191]
  expect places_of(bits_at([0, 62, 63, 127, 190, 191]).shifted(2)) == [2, 64, 65, 129]
}

test "transposing swaps each bit's row and place" (set: List<(Place, Place)>) {
  var rows = List.filled(192, Bits.empty<3>()), swapped = List.filled(192, Bits.empty<3>())
  for (row, place) in set {
    rows[row].add(place)
    swapped[place].add(row)
  }

  transpose(edit rows)
  expect rows == swapped
}
