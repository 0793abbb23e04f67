// Levels and helpers for the tests of several modules.
import random
import ./drawing
import ./grid { Cell, Direction }
import ./keep { Rectangle }
import ./pieces { Piece }
import ./scene { Caterpillar, Dimension, Move, Scene, Thing }
import ./search { Limits }
import ./solver
import ./trimming { Trimmed }

// Reads a drawing whose rows are separated by spaces.
pub fn scene_of(rows: Str) -> Scene { drawing.parse(rows.replace(" ", "\n")) }

pub fn rows_of(level: Scene) -> Text { drawing.draw(level).trim().replace("\n", " ") }

pub fn start_of(level: Scene) -> (List<Cell>, List<Cell>)? {
  start = level.settled() catch _ { return none }
  (start.body(:a).list(), start.body(:b).list())
}

// The limits are only for the trim, and not for solving the level first.
pub fn trimmed_of(level: Scene, kept: [Rectangle] = [], limits: Limits = Limits {}) -> Trimmed {
  :solved(solution) = solver.solve(level, Limits {}).outcome else panic("it has a solution")
  var told = List<Piece>()
  trimmed = trimming.trim(level, kept, solution, limits, piece => { told.push(piece) })
  expect told == trimmed.taken
  trimmed
}

// Lets the leaves spread over all but the scenery, and returns the letters that are left.
pub fn heads_left_by_a_flood(picture: Str) -> Text {
  var symbols = copy picture.bytes
  line = picture.find_or_end('\n') + 1
  for _ in 0..symbols.size {
    for at in 0..symbols.size {
      is_beside_a_leaf = [-line, -1, 1, line].any(step => symbols.get(at + step) == '@')
      if is_beside_a_leaf and symbols[at] is not '#' | '%' | '\n' { symbols[at] = '@' }
    }
  }

  "AB".bytes.filter(head => symbols.has(head)).utf8_lossy()
}

// What a random level has besides its scenery. With no leaf, a search has to count every state.
pub data Mix {
  leaves: Size = 1,
  most_food: Size = 3,
  food_in_20: Size = 2,  // How many cells in 20 have food, for as long as it lasts.
}

// Scatters things around two crooked caterpillars, which often start in the air or on each other.
pub fn random_level(
  seed: u64,
  width: Dimension,
  height: Dimension,
  longest: Int,
  mix: Mix = Mix {},
) -> Scene {
  require width * height >= 2 * longest + mix.leaves

  var rng = random.new(seed), free = List<Cell>()
  for column in 0..width {
    for row in 0..height { free.push(Cell { column, row }) }
  }

  rng.shuffle(edit free)
  a = random_body(edit rng, edit free, longest)
  b = random_body(edit rng, edit free, longest)
  var things = Map<Cell, Thing>(), food_left = mix.most_food
  for cell in free[..mix.leaves] { things[cell] = :leaf }
  for cell in free[mix.leaves..] {
    roll = rng.below(20)
    if roll < 2 {
      things[cell] = :bark
    } else if roll < 4 or (cell.row == height - 1 and roll < 14) {
      things[cell] = :rock
    } else if roll >= 20 - mix.food_in_20 and food_left > 0 {
      things[cell] = :food
      food_left -= 1
    }
  }

  Scene.new(width, height, things, a, b)
}

// The kinds of level that the fast code treats differently.
pub table Kind | width: Dimension | height: Dimension | longest: Int | leaves: Size
    | most_food: Size | food_in_20: Size {
  several_leaves        | 9  | 6  | 4 | 3 | 3  | 2
  some_food             | 6  | 5  | 2 | 2 | 8  | 5
  unshadowed_food       | 4  | 8  | 1 | 1 | 11 | 8
  much_food             | 7  | 6  | 3 | 2 | 20 | 9
  no_leaf               | 4  | 4  | 2 | 0 | 5  | 6
  no_leaf_and_much_food | 12 | 2  | 1 | 0 | 11 | 12
  deep                  | 3  | 20 | 3 | 3 | 5  | 2
  roomy                 | 12 | 8  | 3 | 4 | 5  | 1
  wide                  | 40 | 4  | 4 | 8 | 6  | 1
}

pub fn Kind.level(self, seed: u64) -> Scene {
  random_level(seed, @width, @height, @longest, Mix {
    leaves: @leaves,
    most_food: @most_food,
    food_in_20: @food_in_20,
  })
}

// The first levels of this kind in which nobody falls out at the start.
pub fn Kind.levels(self, count: Size) -> List<Scene> {
  var levels = List<Scene>(), seed: u64 = 0
  while levels.size < count {
    level = @level(seed)
    seed += 1
    _ = level.settled() catch _ { continue }
    levels.push(level)
  }

  levels
}

// Those with the plain search's answers, leaving out the few that would take it too long.
pub fn Kind.answered_levels(self, count: Size) -> List<(Scene, PlainAnswer)> {
  answered = @levels(count).filter_map(level => (level, try plain_search_within(level, 10_000)))
  expect 4 * answered.size >= 3 * count
  answered
}

fn random_body(edit rng: random.Rng, edit free: List<Cell>, longest: Int) -> List<Cell> {
  var body: List<Cell> = [free.remove(0)]
  for _ in 0..rng.below(longest) {
    last = body[body.size - 1]
    at = free.find_where(cell => last.direction_to(cell) is not none) else break
    body.push(free.remove(at))
  }

  body
}

// Returns each move that the plain rules allow, with the scene that it leaves.
pub fn plain_moves(now: Scene) -> List<(Move, Scene)> {
  var moves = List<(Move, Scene)>()
  for who in Caterpillar.all {
    for direction in Direction.all {
      move = Move { who, direction }
      next = now.after(move) catch _ { continue }
      moves.push((move, next))
    }
  }

  moves
}

// Lists the scenes that random moves pass through. It starts again wherever no move is left.
pub fn random_walk(start: Scene, seed: u64, length: Size) -> List<Scene> {
  var rng = random.new(seed), walk: List<Scene> = [start]
  while walk.size < length {
    moves = plain_moves(walk[walk.size - 1])
    walk.push(if moves.is_empty() { start } else { moves[rng.below(moves.size)].1 })
  }

  walk
}

// The fewest moves that win, or else how many states there are, if A and B count as the same.
pub type PlainAnswer = fewest_moves(Int) | no_win_among(Int)

// A plain search on the plain rules, which tells A from B until it counts the states.
pub fn plain_search(level: Scene) -> PlainAnswer {
  plain_search_within(level, Int.max_value()) else panic("there was no limit")
}

pub fn plain_search_within(level: Scene, max_states: Int) -> PlainAnswer? {
  start = level.settled() catch _ { return :no_win_among(0) }
  var seen = Set.of([summary(start)]), layer: List<Scene> = [start], moves = 1
  while not layer.is_empty() {
    var next_layer = List<Scene>()
    for now in layer {
      if seen.size > max_states { return none }
      for (_, next) in plain_moves(now) {
        if next.is_won() { return :fewest_moves(moves) }
        if seen.has(summary(next)) { continue }
        seen.add(summary(next))
        next_layer.push(next)
      }
    }

    layer = next_layer
    moves += 1
  }

  :no_win_among(Set.of(seen.map(((a, b, food)) => ([a, b].sorted(), food))).size)
}

fn summary(now: Scene) -> (List<Int>, List<Int>, List<Int>) {
  food = now.things.filter_map((cell, thing) => if thing is :food { cell } else { none })
  (numbers(now.body(:a)), numbers(now.body(:b)), numbers(food).sorted())
}

fn numbers(cells: [Cell]) -> List<Int> { cells.map(cell => cell.row << 16 | cell.column) }
