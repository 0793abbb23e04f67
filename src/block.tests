import random
import ./samples { Kind, random_level, scene_of }
import ./scene { Scene }
import ./terrain { State }

fn key_of(packing: Packing, state: State<1>) -> u64 {
  var key = [u64(0)]
  packing.pack(state, edit key)
  key[0]
}

// Wanders through a level a block at a time, and compares every slot with the terrain's moves.
// Returns how many moves the lanes made themselves.
fn check_walk(level: Scene, seed: u64) -> Int {
  terrain = Terrain.of<2>(level)
  estimate = Estimate.of(terrain)
  packing = Packing.of(level)
  tables = Tables.of(terrain, estimate, packing)
  start = terrain.state_of<1>(level) else return 0
  var rng = random.new(seed), found: List<u64> = [key_of(packing, start)]
  var block = Block.new(), made = 0
  for _ in 0..12 {
    recent = found.last_items(50)
    keys = List.filled_by(1 + rng.below(lanes), _ => recent[rng.below(recent.size)])
    block.make_moves(tables, keys)

    var expected = List<(u64, Int)>(), actual = List<(u64, Int)>()
    for key in keys {
      state = packing.unpack<1>([key])
      terrain.each_move(state, (_, next) => {
        expected.push(
          (key_of(packing, next), 1 + estimate.of_state(next) - estimate.of_state(state))
        )
      })
    }

    for extra in 0..=max_extra_cost {
      block.each_child(u8(extra), key => actual.push((key, extra)))
    }

    made += actual.size
    block.each_left_over((lane, move) => {
      state = packing.unpack<1>([keys[lane]])
      next = terrain.after(state, move) else return
      actual.push((key_of(packing, next), 1 + estimate.of_state(next) - estimate.of_state(state)))
    })

    expect actual.sorted() == expected.sorted()
    found.extend(expected.map(((key, _)) => key))
  }

  made
}

test "lanes agree with the terrain in crowded, tall, narrow and flat scenes" (seed: u64) {
  for (width, height, longest) in [
    (5, 5, 6),
    (12, 10, 8),
    (6, 20, 4),
    (1, 64, 3),
    (64, 1, 3),
    (32, 2, 3),
  ] {
    _ = check_walk(random_level(seed, width, height, longest), seed)
  }
}

test "lanes agree with the terrain among several leaves and much food" (seed: u64) {
  for kind in [Kind.several_leaves, :some_food, :unshadowed_food, :deep, :roomy] {
    _ = check_walk(kind.level(seed), seed)
  }
}

test "lanes agree with the terrain on falls of every depth, onto rock, food, a body or nothing" {
  shaft = ".... ".repeat(each(0..12))
  bottom = each("..B< ####", ".*.B ...#", ".B<< ...#", "...B ...#")
  expect check_walk(scene_of("...@ >A.. #... {shaft}{bottom}"), u64(each(0..3))) > 0
}

test "lanes agree with the terrain when some of the food casts no shadow" {
  level = scene_of("******** ...>A.B@ ...*..#. .....*.. ########")
  expect check_walk(level, u64(each(0..20))) > 0
}

test "lanes agree with the terrain for the longest body, in a key with no bit to spare" {
  level =
    scene_of("{".".repeat(21)} {".".repeat(15)}B<<<<< {">".repeat(15)}A....@ {"#".repeat(21)}")
  expect level.body(:a).size == max_length and Packing.of(level).words == 1
  expect check_walk(level, u64(each(0..10))) > 0
}
