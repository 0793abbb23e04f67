// Takes pieces away, one after another, for as long as the level starts the same way and takes as
// many moves.
import ./drawing
import ./grid { Cell }
import ./keep { Rectangle, is_kept }
import ./model { Model }
import ./pieces { Piece, is_buried, is_unkept_piece, unkept_pieces }
import ./scene { Caterpillar, Move, Scene }
import ./search { Limits }
import ./solver

// The pieces are those that aren't kept. Those that are still there are in reading order.
pub data Trimmed {
  level: Scene,
  solution: List<Move>,
  taken: List<Piece> = [],
  left: List<Piece> = [],
  undecided: List<Piece> = [],
  shortcuts: List<Shortcut> = [],
}

// A piece that's left only because these moves, which are too few, solve the level without it.
pub data Shortcut { piece: Piece, moves: List<Move> }

// A piece that goes comes with the level without it, and a shortest solution of that.
type Fate = goes(Scene, List<Move>) | stays(shortcut: List<Move>?) | undecided

// `solution` is a shortest one. It tells each piece as it's taken away.
pub fn trim<E>(
  level: Scene,
  kept: [Rectangle],
  solution: List<Move>,
  limits: Limits,
  tell: fn(Piece) fails E,
) -> Trimmed {
  proved require level.is_solved_by(solution)

  claim if succeeds { result.is_faithful_to(level, kept, solution.size) }

  // Unless one is undecided, each piece that could still go was tried on the level as it ended up.
  claim every piece: Piece {
    if succeeds and result.undecided.is_empty() and is_unkept_piece(result.level, kept, piece) {
      has_to_stay(result.level, piece)
    }
  }

  var trimmed = Trimmed { level, solution }
  loop {
    invariant trimmed.is_faithful_to(level, kept, solution.size)

    taken_before = trimmed.taken.size
    trimmed.make_pass(kept, limits, tell)
    if trimmed.taken.size == taken_before { return trimmed }
  }
}

// Tries each piece that isn't kept, on the level as it's been trimmed so far.
fn Trimmed.make_pass<E>(edit self, kept: [Rectangle], limits: Limits, tell: fn(Piece) fails E) {
  proved require @level.is_solved_by(@solution)

  claim if succeeds { @is_faithful_to(old @level, kept, old @solution.size) }
  claim every piece: Piece {
    is_settled = @taken.size == old @taken.size and @undecided.is_empty()
    if succeeds and is_settled and is_unkept_piece(@level, kept, piece) {
      has_to_stay(@level, piece)
    }
  }

  @left.clear()
  @undecided.clear()
  @shortcuts.clear()
  all = unkept_pieces(@level, kept)
  for tried, piece in all {
    invariant @is_faithful_to(old @level, kept, old @solution.size)
    invariant if @taken.size == old @taken.size and @undecided.is_empty() {
      identical(@level, old @level) and every i in 0..tried { has_to_stay(@level, all[i]) }
    }

    match fate_of(@level, piece, @solution, limits) {
      :goes(rest, moves) => {
        (@level, @solution) = (rest, moves)
        @taken.push(piece)
        tell(piece)
      }
      :stays(shortcut) => {
        @left.push(piece)
        if shortcut is some(moves) { @shortcuts.push(Shortcut { piece, moves }) }
      }
      :undecided => @undecided.push(piece)
    }
  }
}

// `solution` is a shortest one with the piece. There's no survey to help, since one only describes
// the level as it was before anything was taken away.
fn fate_of(level: Scene, piece: Piece, solution: List<Move>, limits: Limits) -> Fate {
  claim if result is :goes(rest, moves) {
    identical(rest, level.without(piece.cell))
      and rest.is_solved_by(moves)
      and moves.size == solution.size
      and have_one_start(level.model(), rest.model())
  }

  claim if result is :goes(rest, moves) and not is_buried(level, piece) {
    solver.found_none_shorter(rest, moves)
  }

  // Unless the start would move, it stays only if a search without it found another number of
  // moves, or looked for as many and found none. So giving up never decides it.
  claim if result is :stays(_)
      and have_one_start(level.model(), level.without(piece.cell).model()) {
    any solver.solve(searched, asked, _, _) returned found {
      identical(searched, level.without(piece.cell))
        and ((found.outcome is :solved(moves) and moves.size != solution.size)
          or (found.outcome is :unsolvable(_) and asked.max_moves == solution.size))
    }
  }

  rest = level.without(piece.cell)
  if not start_alike(level, rest) { return :stays(none) }

  // A longer solution is no better than none, so the search needn't look for one.
  no_longer = Limits { ..limits, max_moves: solution.size }
  match solver.solve_without(level, piece, [solution], no_longer) {
    :solved(moves) => if moves.size == solution.size { :goes(rest, moves) } else { :stays(moves) }
    :unsolvable(_) => :stays(none)
    :gave_up => :undecided
  }
}

fn start_alike(one: Scene, other: Scene) -> Bool {
  claim result == have_one_start(one.model(), other.model())

  first = one.settled() catch _ { return false }
  second = other.settled() catch _ { return false }
  Caterpillar.all.all(who => first.body(who) == second.body(who))
}

// Returns the original level's text, without the pieces that were taken away.
pub fn Trimmed.text(self, source: [u8]) -> List<u8> {
  claim drawing.reads_as(result, @level)

  erased = drawing.erase(source, @taken.map(piece => piece.cell))
  if not drawing.reads_as(erased, @level) { panic("the text isn't that of the trimmed level") }
  erased
}

// It's solved in this many moves from the same start, and lacks only pieces that aren't kept.
pub spec fn Trimmed.is_faithful_to(self, original: Scene, kept: [Rectangle], moves: Int) -> Bool {
  (now, was) = (@level.model(), original.model())
  @level.is_solved_by(@solution)
    and @solution.size == moves
    and have_one_start(was, now)
    and identical(now, Model { ..was, things: now.things })
    and every cell: Cell {
      thing = original.things.get(cell)
      @level.things.get(cell) == thing
        or (@level.things.get(cell) is none and thing != :leaf and not is_kept(kept, cell))
    }
}

// Nobody falls out of either scene, and each caterpillar comes to rest in the same place in both.
spec fn have_one_start(one: Model, other: Model) -> Bool {
  one.settled() is some(first)
    and other.settled() is some(second)
    and first.a == second.a
    and first.b == second.b
}

spec fn has_to_stay(level: Scene, piece: Piece) -> Bool {
  any fate_of(tried, without, _, _) returned :stays(_) {
    identical(tried, level) and without == piece
  }
}
