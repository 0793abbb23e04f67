import ./samples { plain_moves, random_level, random_walk, scene_of }

// Encodes a scene as it stands, so that a fall that the plain rules didn't make is noticed.
fn encoded<n, m>(terrain: Terrain<n>, scene: Scene) -> State<m> {
  var uneaten = Bits.empty<m>()
  for i, number in terrain.food {
    cell = Cell { column: number / scene.height, row: number % scene.height }
    if scene.things.has(cell) { uneaten.add(i) }
  }

  bodies = [terrain.body_of<m>(scene.body(:a)), terrain.body_of<m>(scene.body(:b))]
  State { bodies, uneaten }
}

// Wanders through a level, and compares every move on the way with the plain rules.
fn check_walk<n, m>(level: Scene, seed: u64) {
  terrain = Terrain.of<n>(level)
  start = level.settled() catch _ {
    expect terrain.state_of<m>(level) is none
    return
  }

  expect terrain.state_of<m>(level) == encoded<n, m>(terrain, start)

  for now in random_walk(start, seed, 40) {
    var fast = List<(Move, State<m>)>()
    terrain.each_move(encoded<n, m>(terrain, now), (move, next) => fast.push((move, next)))
    expect fast == plain_moves(now).map(((move, next)) => (move, encoded<n, m>(terrain, next)))
  }
}

test "bitboards agree with the plain rules in a crowded scene" (seed: u64) {
  check_walk<1, 1>(random_level(seed, 5, 5, 6), seed)
}

test "bitboards agree with the plain rules where columns cross from word to word" (seed: u64) {
  check_walk<2, 1>(random_level(seed, 12, 10, 8), seed)
}

test "bitboards agree with the plain rules in scenes of extreme shapes" {
  (width, height) = each((1, 64), (64, 1), (2, 32), (32, 2), (8, 8))
  for seed in 0..20 {
    check_walk<1, 1>(random_level(u64(seed), width, height, 3), u64(seed))
  }
}

test "bitboards agree with the plain rules for a body that grows into a second word" {
  level = scene_of("{".".repeat(38)} {">".repeat(30)}A****.B@ {"#".repeat(38)}")
  check_walk<2, 2>(level, u64(each(0..10)))
}

test "caterpillars that support only each other fall together" {
  level = scene_of("v<.. vB<. >A.. .... .... ###@")
  landed = scene_of(".... .... v<.. vB<. >A.. ###@")
  terrain = Terrain.of<1>(level)
  expect terrain.state_of<1>(level) == encoded<1, 1>(terrain, landed)

  hooked = scene_of("v<.. vB<. >A.@")
  expect Terrain.of<1>(hooked).state_of<1>(hooked) is none
}

test "the bottom of one column doesn't stand on the top of the next" {
  level = scene_of(each(".*B% A..@", ".B%. A..@"))
  expect Terrain.of<1>(level).state_of<1>(level) is none
}
