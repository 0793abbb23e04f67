// Lemmas for the proof that a table which is right about single steps is never too high.
part of estimate

proof fn step_is_covered<n>(
  estimate: Estimate,
  terrain: Terrain<n>,
  now: Model,
  head: Spot,
  direction: Direction,
) {
  spec next = head.step(direction)

  require estimate.suits(terrain), terrain.fits(now), now.is_inside(head), now.is_open(next)

  claim estimate.of_head(head, now) <= estimate.of_head(next, now) + 1
  claim if now.thing_at(next) == :leaf { estimate.of_head(next, now) == 0 }
  claim if direction is :down and not now.is_hold(head) {
    estimate.of_head(head, now) <= estimate.of_head(next, now)
  }

  cell = number_of(head, now.height)
  spot_fits(terrain, now, head)
  exit_is_open(now, head, direction, terrain.exits[cell])
}

proof fn falling_gains_nothing<n>(estimate: Estimate, terrain: Terrain<n>, now: Model) {
  require estimate.suits(terrain), terrain.fits(now), now.is_sound()
  decreases now.rows_under(now.a) + now.rows_under(now.b)
  claim if now.settled() is some(end) {
    estimate.of_scene(now) <= estimate.of_scene(end) and terrain.fits(end) and end.is_sound()
  }

  next = now.dropped()
  if now.is_at_rest() or not now.encloses(next.a) or not now.encloses(next.b) { return }
  model.dropping_is_sound(now)
  still_fits(terrain, now, next)
  falling_gains_nothing(estimate, terrain, next)
  if not now.is_held(now.a, now.b) { step_is_covered(estimate, terrain, now, now.a[0], :down) }
  if not now.is_held(now.b, now.a) { step_is_covered(estimate, terrain, now, now.b[0], :down) }
}

proof fn move_gains_at_most_one<n>(
  estimate: Estimate,
  terrain: Terrain<n>,
  now: Model,
  move: Move,
) {
  require estimate.suits(terrain), terrain.fits(now), now.is_sound()
  claim if now.after(move) is some(next) {
    estimate.of_scene(now) <= estimate.of_scene(next) + 1 and terrain.fits(next) and next.is_sound()
  }

  if not now.can_crawl(move) { return }
  step_is_covered(estimate, terrain, now, now.body(move.who)[0], move.direction)
  model.crawling_is_sound(now, move)
  still_fits(terrain, now, now.crawled(move))
  falling_gains_nothing(estimate, terrain, now.crawled(move))
}

proof fn no_win_is_shorter<n>(estimate: Estimate, terrain: Terrain<n>, now: Model, moves: [Move]) {
  require estimate.suits(terrain), terrain.fits(now), now.is_sound(), now.is_won_by(moves)
  decreases moves.size
  claim estimate.of_scene(now) <= moves.size

  if moves.size > 0 and now.after(moves[0]) is some(next) {
    move_gains_at_most_one(estimate, terrain, now, moves[0])
    no_win_is_shorter(estimate, terrain, next, moves[1..])
  }
}
