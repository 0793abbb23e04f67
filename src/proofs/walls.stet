// Lemmas for the proof that a head never leaves its pen, by crawling or by falling.
part of walls

spec fn is_penned(now: Model, pen: Set<Cell>, who: Caterpillar) -> Bool {
  now.is_sound()
    and is_pen(now, pen)
    and now.body(who).size > 0
    and is_in(now, pen, now.body(who)[0])
}

proof fn falling_stays_in(now: Model, pen: Set<Cell>, who: Caterpillar) {
  require is_penned(now, pen, who)
  decreases now.rows_under(now.a) + now.rows_under(now.b)
  claim if now.settled() is some(end) { is_penned(end, pen, who) }

  next = now.dropped()
  if now.is_at_rest() or not now.encloses(next.a) or not now.encloses(next.b) { return }
  model.dropping_is_sound(now)
  falling_stays_in(next, pen, who)
}

proof fn crawling_stays_in(now: Model, pen: Set<Cell>, who: Caterpillar, move: Move) {
  require is_penned(now, pen, who), now.can_crawl(move)
  claim is_penned(now.crawled(move), pen, who)

  model.crawling_is_sound(now, move)
}

proof fn no_moves_lead_out(now: Model, pen: Set<Cell>, who: Caterpillar, moves: [Move]) {
  require is_penned(now, pen, who)
  decreases moves.size
  claim not now.brings_home(who, moves) and not now.is_won_by(moves)

  if moves.size > 0 and now.after(moves[0]) is some(next) {
    crawling_stays_in(now, pen, who, moves[0])
    falling_stays_in(now.crawled(moves[0]), pen, who)
    no_moves_lead_out(next, pen, who, moves[1..])
  }
}

proof fn pen_strands(now: Model, pen: Set<Cell>, who: Caterpillar) {
  require is_penned(now, pen, who)
  claim now.is_stranded(who)

  falling_stays_in(now, pen, who)
  start = now.settled() else return
  prove every moves: List<Move> { not start.brings_home(who, moves) } by {
    no_moves_lead_out(start, pen, who, moves)
  }
}

pub proof fn solution_needs_paths(level: Scene, moves: [Move]) {
  require level.model().is_solved_by(moves)
  claim every who: Caterpillar { not has_no_path(level.model(), who) }

  is_sound(level)
  start = level.model().settled() else return
  prove every who: Caterpillar {
    every pen: Set<Cell> {
      if is_penned(level.model(), pen, who) { not start.is_won_by(moves) }
    }
  } by {
    falling_stays_in(level.model(), pen, who)
    no_moves_lead_out(start, pen, who, moves)
  }
}
