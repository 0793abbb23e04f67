// Lemmas for the proof that bitboards fall as the model does.
part of terrain

// `below` is the cells that are under these, as `Terrain.below` works them out.
spec fn Terrain.is_below<n>(self, below: Bits<n>, cells: Bits<n>) -> Bool {
  opaque

  every at in 0..64 * n {
    below.is_set(at) == (cells.is_set(at - 1) and not @bottom_row.is_set(at - 1))
  }
}

// The bitboard has the cells that are under these spots and inside the scene, and no others.
spec fn lies_under<n>(below: Bits<n>, spots: [Spot], height: Int) -> Bool {
  opaque

  (every spot in spots {
    if spot.row < height - 1 { below.is_set(number_of(spot.step(:down), height)) }
  })
    and every at in 0..64 * n {
      if below.is_set(at) {
        any spot in spots {
          spot.row < height - 1 and number_of(spot.step(:down), height) == at
        }
      }
    }
}

pub proof fn spot_fits<n>(terrain: Terrain<n>, now: Model, spot: Spot) {
  require terrain.fits(now)
  claim if now.is_inside(spot) { terrain.fits_at(now, spot) }
}

proof fn shift_goes_under<n>(
  terrain: Terrain<n>,
  now: Model,
  spots: [Spot],
  cells: Bits<n>,
  below: Bits<n>,
) {
  require terrain.fits(now), now.encloses(spots)
  require covers(cells, spots, now.height), terrain.is_below(below, cells)
  claim lies_under(below, spots, now.height)
  claim cells.meets(terrain.bottom_row) == not now.encloses(lowered(spots))
  claim if now.encloses(lowered(spots)) { covers(below, lowered(spots), now.height) }

  prove every spot in spots {
    under = number_of(spot.step(:down), now.height)
    under == number_of(spot, now.height) + 1
      and terrain.bottom_row.is_set(number_of(spot, now.height)) == (spot.row == now.height - 1)
      and (spot.row == now.height - 1 or under < 64 * n)
  } by {
    spot_fits(terrain, now, spot)
  }
}

proof fn holds_agree<n, m>(
  terrain: Terrain<n>,
  position: Position<n, m>,
  now: Model,
  spots: [Spot],
  cells: Bits<n>,
  below: Bits<n>,
) {
  require terrain.fits(now), terrain.shows_food(position.state.uneaten, now)
  require terrain.draws_food(position.food, position.state.uneaten), now.encloses(spots)
  require covers(cells, spots, now.height), lies_under(below, spots, now.height)
  claim now.has_hold(spots) == (cells.meets(terrain.holds) or below.meets(position.food))

  prove every spot in spots {
    now.is_hold(spot)
      == (terrain.holds.is_set(number_of(spot, now.height))
        or (spot.row < now.height - 1
          and position.food.is_set(number_of(spot.step(:down), now.height))))
  }

  unfold covers(cells, spots, now.height)
}

proof fn lying_agrees<n>(now: Model, upper: [Spot], below: Bits<n>, lower: [Spot], cells: Bits<n>) {
  require now.encloses(upper), now.encloses(lower)
  require lies_under(below, upper, now.height), covers(cells, lower, now.height)
  claim model.lies_on(upper, lower) == below.meets(cells)
}

// What each test in `Terrain.drop` says about one body.
spec fn Terrain.tests_agree<n, m>(
  self,
  position: Position<n, m>,
  now: Model,
  who: Int,
  below: Bits<n>,
) -> Bool {
  require 0 <= who < 2

  cells = position.cells[who]
  (own, other) = if who == 0 { (now.a, now.b) } else { (now.b, now.a) }
  now.has_hold(own) == (cells.meets(@holds) or below.meets(position.food))
    and model.lies_on(own, other) == below.meets(position.cells[1 - who])
    and now.encloses(lowered(own)) != cells.meets(@bottom_row)
    and (cells.meets(@bottom_row) or covers(below, lowered(own), now.height))
}

proof fn support_agrees<n, m>(
  terrain: Terrain<n>,
  position: Position<n, m>,
  now: Model,
  who: Int,
  below: Bits<n>,
) {
  require 0 <= who < 2, terrain.draws(position, now), terrain.is_below(below, position.cells[who])
  claim terrain.tests_agree(position, now, who, below)

  cells = position.cells[who]
  (own, other) = if who == 0 { (now.a, now.b) } else { (now.b, now.a) }
  shift_goes_under(terrain, now, own, cells, below)
  holds_agree(terrain, position, now, own, cells, below)
  lying_agrees(now, own, below, other, position.cells[1 - who])
}

// A terrain doesn't depend on the bodies, or on what has been eaten.
pub proof fn still_fits<n>(terrain: Terrain<n>, now: Model, next: Model) {
  require terrain.fits(now), next.width == now.width, next.height == now.height
  require every spot: Spot {
    next.thing_at(spot) == now.thing_at(spot)
      or (now.thing_at(spot) == :food and next.thing_at(spot) is none)
  }

  claim terrain.fits(next)
}

spec fn has_sunk<n, m>(
  after: Position<n, m>,
  before: Position<n, m>,
  who: Int,
  below: Bits<n>,
) -> Bool {
  require 0 <= who < 2

  (now, was) = (after.state.bodies[who], before.state.bodies[who])
  identical(after.cells[who], below)
    and now.head == was.head + 1
    and now.length == was.length
    and identical(now.turns, was.turns)
}

spec fn has_stayed<n, m>(after: Position<n, m>, before: Position<n, m>, who: Int) -> Bool {
  require 0 <= who < 2

  identical(after.cells[who], before.cells[who])
    and identical(after.state.bodies[who], before.state.bodies[who])
}

proof fn drop_agrees<n, m>(
  terrain: Terrain<n>,
  before: Position<n, m>,
  after: Position<n, m>,
  now: Model,
  below: [Bits<n>; 2],
) {
  require terrain.draws(before, now), not now.is_at_rest()
  require identical(after.food, before.food), identical(after.state.uneaten, before.state.uneaten)
  require if now.is_held(now.a, now.b) {
    has_stayed(after, before, 0)
  } else {
    has_sunk(after, before, 0, below[0])
      and now.encloses(lowered(now.a))
      and covers(below[0], lowered(now.a), now.height)
  }

  require if now.is_held(now.b, now.a) {
    has_stayed(after, before, 1)
  } else {
    has_sunk(after, before, 1, below[1])
      and now.encloses(lowered(now.b))
      and covers(below[1], lowered(now.b), now.height)
  }

  claim terrain.draws(after, now.dropped()) and identical(now.dropped().settled(), now.settled())

  model.dropping_is_sound(now)
  still_fits(terrain, now, now.dropped())
  if not now.is_held(now.a, now.b) {
    body.lowered_shows(after.state.bodies[0], before.state.bodies[0], now.a, now.height)
  }

  if not now.is_held(now.b, now.a) {
    body.lowered_shows(after.state.bodies[1], before.state.bodies[1], now.b, now.height)
  }
}

// The scene after some rows of its fall.
spec fn falling(start: Model, rows: Int) -> Model {
  if rows <= 0 { start } else { falling(start, rows - 1).dropped() }
}
