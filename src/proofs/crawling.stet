// Lemmas for the proof that two-bit bodies crawl as the model does.
part of terrain

pub proof fn exit_is_open(now: Model, spot: Spot, direction: Direction, exits: u8) {
  require exits == exits_at(now, spot)
  claim has_bit(exits, Int(direction)) == now.is_open(spot.step(direction))
}

// What the bitboards say about the cell that a head would go to.
proof fn target_agrees<n, m>(
  terrain: Terrain<n>,
  position: Position<n, m>,
  now: Model,
  move: Move,
) {
  spec body = position.state.bodies[Int(move.who)]
  spec target = body.head + terrain.strides[Int(move.direction)]

  require terrain.draws(position, now), body.length > 0

  claim now.can_crawl(move) == terrain.is_free(position, move)
  claim if now.can_crawl(move) {
    spot = now.body(move.who)[0].step(move.direction)
    target == number_of(spot, now.height)
      and 0 <= target < 64 * n
      and terrain.leaves.is_set(target) == (now.thing_at(spot) == :leaf)
      and position.food.is_set(target) == (now.thing_at(spot) == :food)
  }

  head = now.body(move.who)[0]
  step_adds_stride(head, move.direction, terrain.strides, now.height)
  exit_is_open(now, head, move.direction, terrain.exits[body.head])
}

proof fn meal_agrees<n, m>(
  terrain: Terrain<n>,
  before: Bits<m>,
  after: Bits<m>,
  now: Model,
  next: Model,
  eaten: Spot,
) {
  require terrain.fits(now), terrain.shows_food(before, now), now.is_inside(eaten)
  require next.width == now.width, next.height == now.height
  require every spot: Spot {
    next.thing_at(spot) == if spot == eaten { none } else { now.thing_at(spot) }
  }

  require terrain.has_lost(after, before, number_of(eaten, now.height))
  claim terrain.shows_food(after, next)
}

// Just the bit of the food in this cell has been cleared.
spec fn Terrain.has_lost<n, m>(self, after: Bits<m>, before: Bits<m>, cell: Int) -> Bool {
  any eaten in 0..@food.size {
    @food[eaten] == cell
      and every i in 0..64 * m { after.is_set(i) == (i != eaten and before.is_set(i)) }
  }
}

// What a crawl does to a state.
spec fn Terrain.has_crawled<n, m>(
  self,
  after: State<m>,
  before: Position<n, m>,
  move: Move,
) -> Bool {
  who = Int(move.who)
  (now, was) = (after.bodies[who], before.state.bodies[who])
  target = was.head + @strides[Int(move.direction)]
  if not identical(after.bodies[1 - who], before.state.bodies[1 - who]) { return false }
  if @leaves.is_set(target) {
    now.length == 0 and now.is_tidy() and identical(after.uneaten, before.state.uneaten)
  } else if before.food.is_set(target) {
    now.length == was.length + 1
      and now.follows(was, move.direction, @strides)
      and @has_lost(after.uneaten, before.state.uneaten, target)
  } else {
    now.length == was.length
      and now.follows(was, move.direction, @strides)
      and identical(after.uneaten, before.state.uneaten)
  }
}

proof fn crawl_agrees<n, m>(
  terrain: Terrain<n>,
  before: Position<n, m>,
  after: State<m>,
  now: Model,
  move: Move,
) {
  require terrain.draws(before, now), now.can_crawl(move), terrain.has_crawled(after, before, move)
  claim terrain.shows(after, now.crawled(move))

  (who, next) = (Int(move.who), now.crawled(move))
  target = now.body(move.who)[0].step(move.direction)
  target_agrees(terrain, before, now, move)
  model.crawling_is_sound(now, move)
  still_fits(terrain, now, next)
  if now.thing_at(target) == :food {
    meal_agrees(terrain, before.state.uneaten, after.uneaten, now, next, target)
  }

  if now.thing_at(target) != :leaf {
    follower_shows(
      after.bodies[who],
      before.state.bodies[who],
      now.body(move.who),
      move.direction,
      terrain.strides,
      now.height,
    )
  }
}

// The cell ahead is added, and the tail's is removed unless the body has grown.
proof fn follower_is_covered<n>(
  after: Bits<n>,
  before: Bits<n>,
  now: Model,
  body: [Spot],
  target: Spot,
  kept: Int,
) {
  require now.has_room_for(body), now.is_inside(target), not body.has(target)
  require covers(before, body, now.height), 0 <= number_of(target, now.height) < 64 * n
  require body.size > 0, body.size - 1 <= kept <= body.size
  require every at in 0..64 * n {
    after.is_set(at)
      == ((at == number_of(target, now.height) or before.is_set(at))
        and (kept == body.size or at != number_of(body[body.size - 1], now.height)))
  }

  claim covers(after, [target] + body[..kept], now.height)
}

// What a crawl does to the bitboards.
spec fn Terrain.is_redrawn<n, m>(
  self,
  after: Position<n, m>,
  before: Position<n, m>,
  move: Move,
) -> Bool {
  who = Int(move.who)
  was = before.state.bodies[who]
  target = was.head + @strides[Int(move.direction)]
  tail = was.cell(was.length - 1, @strides)
  (cells, old_cells) = (after.cells[who], before.cells[who])
  if not identical(after.cells[1 - who], before.cells[1 - who]) { return false }
  if @leaves.is_set(target) {
    identical(after.food, before.food) and every at in 0..64 * n { not cells.is_set(at) }
  } else if before.food.is_set(target) {
    every at in 0..64 * n {
      cells.is_set(at) == (at == target or old_cells.is_set(at))
        and after.food.is_set(at) == (at != target and before.food.is_set(at))
    }
  } else {
    identical(after.food, before.food) and every at in 0..64 * n {
      cells.is_set(at) == (at != tail and (at == target or old_cells.is_set(at)))
    }
  }
}

proof fn redrawing_agrees<n, m>(
  terrain: Terrain<n>,
  before: Position<n, m>,
  after: Position<n, m>,
  now: Model,
  move: Move,
) {
  require terrain.draws(before, now), now.can_crawl(move)
  require terrain.has_crawled(after.state, before, move), terrain.is_redrawn(after, before, move)
  claim terrain.draws(after, now.crawled(move))

  (who, body) = (Int(move.who), now.body(move.who))
  target = body[0].step(move.direction)
  target_agrees(terrain, before, now, move)
  crawl_agrees(terrain, before, after.state, now, move)
  prove terrain.draws_food(after.food, after.state.uneaten)

  prove covers(after.cells[who], now.crawled(move).body(move.who), now.height) by {
    cells_are_the_spots(before.state.bodies[who], body, terrain.strides, now.height)
    if now.thing_at(target) == :food {
      follower_is_covered(after.cells[who], before.cells[who], now, body, target, body.size)
    }

    if now.thing_at(target) is none {
      follower_is_covered(after.cells[who], before.cells[who], now, body, target, body.size - 1)
    }
  }
}

// The position's bitboards are those of its state.
spec fn Terrain.is_drawn<n, m>(self, position: Position<n, m>) -> Bool {
  opaque

  every now: Model {
    if @shows(position.state, now) { @draws(position, now) }
  }
}

spec fn Terrain.has_hold_before<n, m>(self, body: Body<m>, end: Int) -> Bool {
  any i in 0..end { @holds.is_set(body.cell(i, @strides)) }
}

proof fn blocked_move_agrees<n, m>(terrain: Terrain<n>, position: Position<n, m>, move: Move) {
  require terrain.is_drawn(position)
  claim terrain.is_free(position, move) or terrain.leads_to(position.state, move, none)

  prove every now: Model {
    if terrain.shows(position.state, now) and now.can_crawl(move) {
      terrain.is_free(position, move)
    }
  } by {
    target_agrees(terrain, position, now, move)
  }
}

proof fn free_move_agrees<n, m>(
  terrain: Terrain<n>,
  position: Position<n, m>,
  move: Move,
  next: State<m>?,
) {
  require terrain.is_drawn(position), terrain.is_free(position, move)
  require every now: Model {
    if terrain.draws(position, now) and now.can_crawl(move) {
      terrain.agrees(next, now.after(move))
    }
  }

  claim terrain.leads_to(position.state, move, next)

  prove every now: Model {
    if terrain.shows(position.state, now) { now.can_crawl(move) }
  } by {
    target_agrees(terrain, position, now, move)
  }
}

// The move eats nothing, and leaves both with a hold.
spec fn Terrain.is_just_a_shift<n, m>(self, position: Position<n, m>, move: Move) -> Bool {
  who = Int(move.who)
  body = position.state.bodies[who]
  target = body.head + @strides[Int(move.direction)]
  not @leaves.is_set(target)
    and not position.food.is_set(target)
    and (@holds.is_set(target) or @has_hold_before(body, body.length - 1))
    and (position.state.bodies[1 - who].length == 0 or position.cells[1 - who].meets(@holds))
}

proof fn shift_agrees<n, m>(
  terrain: Terrain<n>,
  position: Position<n, m>,
  move: Move,
  next: State<m>,
) {
  require terrain.is_drawn(position), terrain.is_free(position, move)
  require terrain.is_just_a_shift(position, move)
  require if position.state.bodies[Int(move.who)].is_tidy() {
    terrain.has_crawled(next, position, move)
  }

  claim terrain.leads_to(position.state, move, next)

  prove every now: Model {
    if terrain.shows(position.state, now) { terrain.agrees(some(next), now.after(move)) }
  } by {
    target_agrees(terrain, position, now, move)
    crawl_agrees(terrain, position, next, now, move)
    nobody_falls(terrain, position, now, move)
  }
}

proof fn nobody_falls<n, m>(terrain: Terrain<n>, position: Position<n, m>, now: Model, move: Move) {
  require terrain.draws(position, now), now.can_crawl(move), terrain.is_just_a_shift(position, move)
  claim now.crawled(move).is_at_rest()

  (who, body, next) = (Int(move.who), now.body(move.who), now.crawled(move))
  moved = next.body(move.who)
  other = if who == 0 { now.b } else { now.a }
  target_agrees(terrain, position, now, move)
  prove every spot: Spot {
    if now.is_inside(spot) and terrain.holds.is_set(number_of(spot, now.height)) {
      next.is_hold(spot)
    }
  } by {
    spot_fits(terrain, now, spot)
    unfold is_lasting_hold(now, spot)
  }

  prove other.size == 0 or next.has_hold(other) by {
    unfold covers(position.cells[1 - who], other, now.height)
  }

  cells_are_the_spots(position.state.bodies[who], body, terrain.strides, now.height)
  prove moved[0] == body[0].step(move.direction)
    and every i in 0..body.size - 1 { moved[i + 1] == body[i] }
  prove next.has_hold(moved)
}
