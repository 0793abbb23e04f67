// Takes pieces away, one after another, for as long as the level starts the same way and takes as
// many moves.
import ./drawing
import ./keep { Rectangle }
import ./scene { Caterpillar, Move, Scene }
import ./search { Limits }
import ./solver { Piece }

// The pieces are those that aren't kept. Those that are still there are in reading order.
pub data Trimmed {
  level: Scene,
  solution: List<Move>,
  taken: List<Piece> = [],
  left: List<Piece> = [],
  undecided: List<Piece> = [],
}

// A piece that goes comes with the level without it, and a shortest solution of that.
type Fate = goes(Scene, List<Move>) | stays | undecided

// `solution` is a shortest one. It tells each piece as it's taken away.
pub fn trim<E>(
  level: Scene,
  kept: [Rectangle],
  solution: List<Move>,
  limits: Limits,
  tell: fn(Piece) fails E,
) -> Trimmed {
  var trimmed = Trimmed { level, solution }
  loop {
    taken_before = trimmed.taken.size
    trimmed.make_pass(kept, limits, tell)
    if trimmed.taken.size == taken_before { return trimmed }
  }
}

// Tries each piece that isn't kept, on the level as it's been trimmed so far.
fn Trimmed.make_pass<E>(edit self, kept: [Rectangle], limits: Limits, tell: fn(Piece) fails E) {
  @left.clear()
  @undecided.clear()
  for piece in solver.unkept_pieces(@level, kept) {
    match fate_of(@level, piece, @solution, limits) {
      :goes(rest, moves) => {
        (@level, @solution) = (rest, moves)
        @taken.push(piece)
        tell(piece)
      }
      :stays => @left.push(piece)
      :undecided => @undecided.push(piece)
    }
  }
}

// `solution` is a shortest one with the piece. There's no survey to help, since one only describes
// the level as it was before anything was taken away.
fn fate_of(level: Scene, piece: Piece, solution: List<Move>, limits: Limits) -> Fate {
  rest = level.without(piece.cell)
  if not start_alike(level, rest) { return :stays }

  still_works = rest.is_solved_by(solution)
  if still_works and solver.is_buried(level, piece) { return :goes(rest, solution) }

  // A longer solution is no better than none, so the search needn't look for one.
  max_moves = if still_works { solution.size - 1 } else { solution.size }
  match solver.solve(rest, Limits { ..limits, max_moves }).outcome {
    :solved(moves) => if moves.size == solution.size { :goes(rest, moves) } else { :stays }
    :unsolvable => if still_works { :goes(rest, solution) } else { :stays }
    :gave_up => :undecided
  }
}

// Nobody falls out of either scene, and each caterpillar comes to rest in the same place in both.
fn start_alike(one: Scene, other: Scene) -> Bool {
  first = one.settled() catch _ { return false }
  second = other.settled() catch _ { return false }
  Caterpillar.all.all(who => first.body(who) == second.body(who))
}

// Returns the original level's text, without the pieces that were taken away.
pub fn Trimmed.text(self, source: [u8]) -> List<u8> {
  claim reads_as(result, @level)

  erased = drawing.erase(source, @taken.map(piece => piece.cell))
  if not reads_as(erased, @level) { panic("the text isn't that of the trimmed level") }
  erased
}

pub fn reads_as(text: [u8], level: Scene) -> Bool {
  drawn = drawing.parse(text.utf8_lossy()) catch _ { return false }
  drawn == level
}
