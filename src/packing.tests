import random
import ./samples { random_level, scene_of }
import ./terrain { Terrain }

fn key_of<m>(packing: Packing, state: State<m>) -> List<u64> {
  var key = List.filled(packing.words, u64.max_value())
  packing.pack(state, edit key)
  key
}

// Wanders through a level, and packs and unpacks each state on the way.
fn check_walk<n, m>(level: Scene, seed: u64) {
  terrain = Terrain.of<n>(level)
  packing = Packing.of(level)
  start = terrain.state_of<m>(level) else return
  var rng = random.new(seed), state = start
  for _ in 0..200 {
    key = key_of(packing, state)
    swapped = State { ..state, bodies: [state.bodies[1], state.bodies[0]] }
    expect [state, swapped].has(packing.unpack<m>(key))
    expect key_of(packing, swapped) == key
    expect key[0] != 0 or state.is_won()

    var choices = List<State<m>>()
    terrain.each_move(state, (_, next) => choices.push(next))
    state = if choices.is_empty() { start } else { choices[rng.below(choices.size)] }
  }
}

test "a key holds the whole state, apart from who is who" (seed: u64) {
  check_walk<1, 1>(random_level(seed, 5, 5, 4), seed)
  check_walk<2, 1>(random_level(seed, 12, 10, 16), seed)
}

// In this tunnel A can only eat, so the key fills up, and its fields cross a word at every offset.
test "a key has room for bodies that have eaten everything" {
  food = "*".repeat(each(0..50))
  row = "{">".repeat(each(0..4))}A{food}.B<<@"
  check_walk<2, 2>(scene_of("{row} {"#".repeat(row.size)}"), 0)
}

test "a level of ordinary size takes one word for a state" {
  level = scene_of(">>>A*****@B<<<.. {"................ ".repeat(14)}################")
  expect Packing.of(level).words == 1
}
