// Lemmas for the proof that whatever can happen in a cropped scene happens alike in the whole one.
part of cropping

spec fn uncropped(body: [Spot], margin: Margin) -> [Spot] {
  body.map(spot => spot.uncropped(margin))
}

proof fn holds_agree(now: Model, whole: Model, margin: Margin, body: [Spot]) {
  require now.is_crop_of(whole, margin)
  claim now.has_hold(body) == whole.has_hold(uncropped(body, margin))
}

proof fn dropping_agrees(now: Model, whole: Model, margin: Margin) {
  require now.is_crop_of(whole, margin)
  claim now.is_at_rest() == whole.is_at_rest()
  claim now.dropped().is_crop_of(whole.dropped(), margin)

  holds_agree(now, whole, margin, now.a)
  holds_agree(now, whole, margin, now.b)
}

proof fn falling_agrees(now: Model, whole: Model, margin: Margin) {
  require now.is_crop_of(whole, margin)
  decreases now.rows_under(now.a) + now.rows_under(now.b)
  claim if now.settled() is some(end) {
    whole.settled() is some(whole_end) and end.is_crop_of(whole_end, margin)
  }

  dropping_agrees(now, whole, margin)
  next = now.dropped()
  if now.is_at_rest() or not now.encloses(next.a) or not now.encloses(next.b) { return }
  falling_agrees(next, whole.dropped(), margin)
}

proof fn winning_agrees(now: Model, whole: Model, margin: Margin, moves: [Move]) {
  require now.is_crop_of(whole, margin)
  decreases moves.size
  claim if now.is_won_by(moves) { whole.is_won_by(moves) }

  if moves.size > 0 and now.after(moves[0]) is some(next) {
    falling_agrees(now.crawled(moves[0]), whole.crawled(moves[0]), margin)
    if whole.after(moves[0]) is some(whole_next) {
      winning_agrees(next, whole_next, margin, moves[1..])
    }
  }
}

proof fn no_solution_is_new(now: Model, whole: Model, margin: Margin) {
  require now.is_crop_of(whole, margin)
  claim every moves: List<Move> {
    if now.is_solved_by(moves) { whole.is_solved_by(moves) }
  }

  falling_agrees(now, whole, margin)
  start = now.settled() else return
  whole_start = whole.settled() else return
  prove every moves: List<Move> {
    if start.is_won_by(moves) { whole_start.is_won_by(moves) }
  } by {
    winning_agrees(start, whole_start, margin, moves)
  }
}
