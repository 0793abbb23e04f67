// Levels for the tests of several modules.
import random
import ./drawing
import ./grid { Cell, Direction }
import ./scene { Caterpillar, Move, Scene, Side, Thing }

// Reads a drawing whose rows are separated by spaces.
pub fn scene_of(rows: Str) -> Scene { drawing.parse(rows.replace(" ", "\n")) }

// Scatters things around two crooked caterpillars, which often start in the air or on each other.
pub fn random_level(seed: u64, width: Side, height: Side, longest: Int) -> Scene {
  require width * height >= 2 * longest + 1

  var rng = random.new(seed), free = List<Cell>()
  for column in 0..width {
    for row in 0..height { free.push(Cell { column, row }) }
  }

  rng.shuffle(edit free)
  a = random_body(edit rng, edit free, longest)
  b = random_body(edit rng, edit free, longest)
  var things = Map<Cell, Thing>(), food_left = 3
  things[free[0]] = :leaf
  for cell in free[1..] {
    roll = rng.below(20)
    if roll < 2 {
      things[cell] = :bark
    } else if roll < 4 or (cell.row == height - 1 and roll < 14) {
      things[cell] = :rock
    } else if roll >= 18 and food_left > 0 {
      things[cell] = :food
      food_left -= 1
    }
  }

  Scene.new(width, height, things, a, b)
}

fn random_body(edit rng: random.Rng, edit free: List<Cell>, longest: Int) -> List<Cell> {
  var body: List<Cell> = [free.remove(0)]
  for _ in 0..rng.below(longest) {
    last = body[body.size - 1]
    at = free.find_where(cell => last.direction_to(cell) is not none) else break
    body.push(free.remove(at))
  }

  body
}

// Returns each move that the plain rules allow, with the scene that it leaves.
pub fn plain_moves(now: Scene) -> List<(Move, Scene)> {
  var moves = List<(Move, Scene)>()
  for who in Caterpillar.all {
    for direction in Direction.all {
      move = Move { who, direction }
      next = now.after(move) catch _ { continue }
      moves.push((move, next))
    }
  }

  moves
}

// The fewest moves that win, or else how many states there are, if A and B count as the same.
pub type PlainAnswer = fewest_moves(Int) | no_win_among(Int)

// A plain search on the plain rules, which tells A from B until it counts the states.
pub fn plain_search(level: Scene) -> PlainAnswer {
  start = level.settled() catch _ { return :no_win_among(0) }
  var seen = Set.of([summary(start)]), layer: List<Scene> = [start], moves = 1
  while not layer.is_empty() {
    var next_layer = List<Scene>()
    for now in layer {
      for (_, next) in plain_moves(now) {
        if next.is_won() { return :fewest_moves(moves) }
        if seen.has(summary(next)) { continue }
        seen.add(summary(next))
        next_layer.push(next)
      }
    }

    layer = next_layer
    moves += 1
  }

  :no_win_among(Set.of(seen.map(((a, b, food)) => ([a, b].sorted(), food))).size)
}

fn summary(now: Scene) -> (List<Int>, List<Int>, List<Int>) {
  food = now.things.filter_map((cell, thing) => if thing is :food { cell } else { none })
  (numbers(now.body(:a)), numbers(now.body(:b)), numbers(food).sorted())
}

fn numbers(cells: [Cell]) -> List<Int> { cells.map(cell => cell.row << 16 | cell.column) }
