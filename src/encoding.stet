// What a terrain and its states stand for, in the model's terms. None of this runs.
part of terrain

// The terrain has this scene's size, scenery and leaves.
pub spec fn Terrain.fits<n>(self, now: Model) -> Bool {
  opaque

  claim if result {
    @width == now.width and @height == now.height and are_strides_for(@strides, @height)
  }

  @width == now.width
    and @height == now.height
    and are_strides_for(@strides, @height)
    and (every j in 0..@food.size {
      every i in 0..j { @food[i] != @food[j] }
    })
    and every spot: Spot {
      if now.is_inside(spot) { @fits_at(now, spot) }
    }
}

pub spec fn Terrain.fits_at<n>(self, now: Model, spot: Spot) -> Bool {
  number = number_of(spot, @height)
  0 <= number < 64 * n
    and @leaves.is_set(number) == (now.thing_at(spot) == :leaf)
    and @holds.is_set(number) == is_lasting_hold(now, spot)
    and @bottom_row.is_set(number) == (spot.row == @height - 1)
    and @exits[number] == exits_at(now, spot)
}

// This is a hold whatever is eaten.
pub spec fn is_lasting_hold(now: Model, spot: Spot) -> Bool {
  opaque

  now.thing_at(spot.step(:down)) is some(:rock) | some(:bark) | some(:leaf)
    or now.thing_at(spot.step(:up)) == :bark
    or now.thing_at(spot.step(:left)) == :bark
    or now.thing_at(spot.step(:right)) == :bark
}

pub spec fn exits_at(now: Model, spot: Spot) -> Int {
  opaque

  Int(now.is_open(spot.step(:up)))
    + 2 * Int(now.is_open(spot.step(:down)))
    + 4 * Int(now.is_open(spot.step(:left)))
    + 8 * Int(now.is_open(spot.step(:right)))
}

// The state stands for this scene, which is a sound one.
pub spec fn Terrain.shows<n, m>(self, state: State<m>, now: Model) -> Bool {
  @fits(now)
    and now.is_sound()
    and @shows_food(state.uneaten, now)
    and state.bodies[0].shows(now.a, @height)
    and state.bodies[1].shows(now.b, @height)
}

// The same, or else there's neither a state nor a scene.
pub spec fn Terrain.agrees<n, m>(self, state: State<m>?, now: Model?) -> Bool {
  if state is some(found) { now is some(scene) and @shows(found, scene) } else { now is none }
}

pub spec fn Terrain.shows_food<n, m>(self, uneaten: Bits<m>, now: Model) -> Bool {
  opaque

  every spot: Spot {
    if now.is_inside(spot) {
      @has_food(uneaten, number_of(spot, @height)) == (now.thing_at(spot) == :food)
    }
  }
}

pub spec fn Terrain.has_food<n, m>(self, uneaten: Bits<m>, cell: Int) -> Bool {
  any i in 0..@food.size { @food[i] == cell and uneaten.is_set(i) }
}

// The position's state stands for this scene, and so do its bitboards.
spec fn Terrain.draws<n, m>(self, position: Position<n, m>, now: Model) -> Bool {
  @shows(position.state, now)
    and @draws_food(position.food, position.state.uneaten)
    and covers(position.cells[0], now.a, @height)
    and covers(position.cells[1], now.b, @height)
}

spec fn Terrain.draws_food<n, m>(self, food: Bits<n>, uneaten: Bits<m>) -> Bool {
  opaque

  every at in 0..64 * n { food.is_set(at) == @has_food(uneaten, at) }
}

// The bitboard has these spots, and no others.
spec fn covers<n>(cells: Bits<n>, spots: [Spot], height: Int) -> Bool {
  opaque

  (every spot in spots { cells.is_set(number_of(spot, height)) }) and every at in 0..64 * n {
    if cells.is_set(at) {
      any spot in spots { number_of(spot, height) == at }
    }
  }
}

// The head has an exit that way, and no body is there.
spec fn Terrain.is_free<n, m>(self, position: Position<n, m>, move: Move) -> Bool {
  opaque

  body = position.state.bodies[Int(move.who)]
  target = body.head + @strides[Int(move.direction)]
  body.length > 0
    and body.head < 64 * n
    and has_bit(@exits[body.head], Int(move.direction))
    and not position.cells[0].is_set(target)
    and not position.cells[1].is_set(target)
}

// This is the body's last cell, and its turns have room for another.
spec fn Terrain.is_tail<n, m>(self, tail: Int, body: Body<m>) -> Bool {
  tail == body.cell(body.length - 1, @strides) and body.length <= 32 * m
}

// In any scene that the state stands for, the move leads to the one that `next` stands for. If
// `next` is none, the move isn't allowed.
pub spec fn Terrain.leads_to<n, m>(self, state: State<m>, move: Move, next: State<m>?) -> Bool {
  opaque

  every now: Model {
    if @shows(state, now) { @agrees(next, now.after(move)) }
  }
}
