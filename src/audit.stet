// The usual check of a solved level, which judges each piece by solving the level without it.
import parallel
import ./keep { Rectangle, is_kept }
import ./pieces { Piece, is_buried, is_unkept_piece, unkept_pieces }
import ./room { assumed_cores }
import ./scene { Move, Scene }
import ./search { Findings, Limits, Origin, Pace }
import ./solver { found_no_solution, found_none_shorter, solve_without }
import ./survey { Survey }

// A few pieces are judged side by side, while their searches are small. Those that store more
// states than this, or outgrow a core's share of the room, start again and take turns, so that only
// one large search is in memory.
const small_search = 5_000_000
const pieces_at_once = 24

// A piece can take many times the states that its level did, so that has to leave room to spare.
const room_to_spare = 16

// Each piece plays back the known solutions, so their number mustn't grow with the pieces.
const max_known = 24

// Most pieces can be spared, and then the sweep's time is wasted.
const piece_pace = Pace { states_before_sweep: 40_000, sweep_share: 1 }

// An unnecessary piece comes with the shortest solution of the level without it.
pub type Verdict = unnecessary(List<Move>) | needed | undecided

// Judges every piece that isn't kept, given the findings that solved the level.
// It tells each verdict in reading order, without waiting for any large search that comes later.
pub fn judge_each<E>(
  level: Scene,
  kept: [Rectangle],
  take solved: Findings,
  limits: Limits,
  tell: fn(Piece, Verdict) fails E,
  small: Int = small_search,
) {
  // A piece is never told with another's solution.
  claim before announce(piece, verdict, _) {
    if verdict is :unnecessary(moves) { level.without(piece.cell).is_solved_by(moves) }
  }

  // The scenery and food that's kept is left out, and no other.
  claim before announce(piece, _, _) { not is_kept(kept, piece.cell) }
  claim every piece: Piece {
    if succeeds and is_unkept_piece(level, kept, piece) { announce(piece) called }
  }

  Findings { outcome, states, frontier } = take solved
  :solved(solution) = outcome else panic("only a level with a solution is judged")
  survey = if take frontier is some(searched) {
    Survey.of(level, searched, limits.room)
  } else {
    none
  }

  alone = Limits { ..limits, room: limits.room.less(survey?.bytes() else 0) }
  side_by_side = Limits { ..alone, max_stored: small, room: alone.room.share(1, assumed_cores) }
  are_searches_small = states <= small / room_to_spare
  var known: List<List<Move>> = [solution]
  all = unkept_pieces(level, kept)
  for first in 0..all.size by pieces_at_once {
    invariant 1 <= known.size <= max_known

    group = all[first..min(first + pieces_at_once, all.size)]
    first_tries: List<Verdict>? = if are_searches_small {
      parallel.map(group, piece => judge(level, piece, known, survey, side_by_side))
    } else {
      none
    }

    for i, piece in group {
      invariant every told in 0..first + i { announce(all[told]) called }

      // A search that gave up beside others may still end when it has all the room.
      verdict = if first_tries is some(tries) and tries[i] is not :undecided {
        tries[i]
      } else {
        judge(level, piece, known, survey, alone)
      }

      if verdict is :unnecessary(moves) { remember(edit known, moves) }
      announce(piece, verdict, tell)
    }
  }
}

// Keeps the first solution, which is the level's own, and the latest of the others.
fn remember(edit known: List<List<Move>>, take moves: List<Move>) {
  claim if 1 <= old known.size <= max_known { 1 <= known.size <= max_known }

  known.push_unique(moves)
  if known.size > max_known { known.remove(1) }
}

// A claim can't name the calls of a parameter, so `judge_each` makes them all through this.
fn announce<E>(piece: Piece, verdict: Verdict, tell: fn(Piece, Verdict) fails E) {
  tell(piece, verdict)
}

// `known` has moves that may well work without the piece. The first is a shortest solution with it.
fn judge(
  level: Scene,
  piece: Piece,
  known: [List<Move>],
  survey: Survey?,
  limits: Limits,
) -> Verdict {
  proved require 1 <= known.size <= max_known

  // Something is called unnecessary only if the level was solved again without it.
  claim if result is :unnecessary(moves) { level.without(piece.cell).is_solved_by(moves) }

  // It's called needed only if a search without it, for any number of moves, ran to its end.
  claim if result is :needed { found_no_solution(level.without(piece.cell), none) }

  // No shorter solution was found, unless the piece is buried and needs no search.
  claim if result is :unnecessary(moves) and not is_buried(level, piece) {
    found_none_shorter(level.without(piece.cell), moves)
  }

  origin = if survey is some(found) and piece.thing is not :food {
    Origin { survey: found, piece: piece.cell }
  } else {
    none
  }

  any_length = Limits { ..limits, max_moves: none }
  match solve_without(level, piece, known, any_length, piece_pace, origin) {
    :solved(moves) => :unnecessary(moves)
    :unsolvable(_) => :needed
    :gave_up => :undecided
  }
}
