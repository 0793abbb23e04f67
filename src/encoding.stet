// What a terrain and its states stand for, in the model's terms. None of this runs.
part of terrain

// The terrain has this scene's size, scenery and leaves.
pub spec fn Terrain.fits<n>(self, now: Model) -> Bool {
  opaque

  claim if result {
    @width == now.width and @height == now.height and are_strides_for(@strides, @height)
  }

  @width == now.width
    and @height == now.height
    and are_strides_for(@strides, @height)
    and (every j in 0..@food.size {
      every i in 0..j { @food[i] != @food[j] }
    })
    and every spot: Spot {
      if now.is_inside(spot) { @fits_at(now, spot) }
    }
}

pub spec fn Terrain.fits_at<n>(self, now: Model, spot: Spot) -> Bool {
  number = number_of(spot, @height)
  0 <= number < 64 * n
    and @leaves.is_set(number) == (now.thing_at(spot) == :leaf)
    and @holds.is_set(number) == is_lasting_hold(now, spot)
    and @bottom_row.is_set(number) == (spot.row == @height - 1)
    and @exits[number] == exits_at(now, spot)
}

// This is a hold whatever is eaten.
pub spec fn is_lasting_hold(now: Model, spot: Spot) -> Bool {
  opaque

  now.thing_at(spot.step(:down)) is some(:rock) | some(:bark) | some(:leaf)
    or now.thing_at(spot.step(:up)) == :bark
    or now.thing_at(spot.step(:left)) == :bark
    or now.thing_at(spot.step(:right)) == :bark
}

pub spec fn exits_at(now: Model, spot: Spot) -> Int {
  opaque

  Int(now.is_open(spot.step(:up)))
    + 2 * Int(now.is_open(spot.step(:down)))
    + 4 * Int(now.is_open(spot.step(:left)))
    + 8 * Int(now.is_open(spot.step(:right)))
}
