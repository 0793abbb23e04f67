// Lemmas that tie a body's numbers to the spots that it stands for.
part of body

pub proof fn step_adds_stride(spot: Spot, direction: Direction, strides: Strides, height: Int) {
  require are_strides_for(strides, height)
  claim number_of(spot.step(direction), height) == number_of(spot, height) + strides[Int(direction)]
}

pub proof fn cells_are_the_spots<m>(body: Body<m>, spots: [Spot], strides: Strides, height: Int) {
  require body.shows(spots, height), are_strides_for(strides, height)
  claim every i in 0..spots.size { body.cell(i, strides) == number_of(spots[i], height) }
}

pub proof fn follower_shows<m>(
  now: Body<m>,
  was: Body<m>,
  spots: [Spot],
  direction: Direction,
  strides: Strides,
  height: Int,
) {
  require was.shows(spots, height), are_strides_for(strides, height)
  require was.length > 0, 0 < now.length <= was.length + 1, now.follows(was, direction, strides)
  claim now.shows([spots[0].step(direction)] + spots[..now.length - 1], height)
}

pub proof fn numbers_are_unique(one: Spot, other: Spot, height: Int) {
  about number_of(one, height), number_of(other, height)

  require 0 <= one.row < height, 0 <= other.row < height

  claim (number_of(one, height) == number_of(other, height)) == (one == other)
}

pub proof fn lowered_shows<m>(now: Body<m>, was: Body<m>, spots: [Spot], height: Int) {
  require was.shows(spots, height), was.length > 0
  require now.head == was.head + 1, now.length == was.length, identical(now.turns, was.turns)
  claim now.shows(model.lowered(spots), height)
}
