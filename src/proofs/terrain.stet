// Invariants of the loops that build bitboards.
part of terrain

// Just the cells with lower numbers than `next` have been added.
spec fn Terrain.is_built_up_to<n>(self, level: Model, next: Int) -> Bool {
  @width == level.width
    and @height == level.height
    and are_strides_for(@strides, @height)
    and (every j in 0..@food.size {
      @food[j] < next and every i in 0..j { @food[i] != @food[j] }
    })
    and (every at in next..64 * n {
      not @leaves.is_set(at) and not @holds.is_set(at) and not @bottom_row.is_set(at)
    })
    and every spot: Spot {
      if level.is_inside(spot) and number_of(spot, @height) < next { @fits_at(level, spot) }
    }
}

// The bitboard has only uneaten food, and has each such piece that comes before `next`.
spec fn Terrain.draws_food_before<n, m>(self, cells: Bits<n>, uneaten: Bits<m>, next: Int) -> Bool {
  (every i in 0..@food.size {
    if i < next and uneaten.is_set(i) { cells.is_set(@food[i]) }
  })
    and every at in 0..64 * n {
      if cells.is_set(at) { @has_food(uneaten, at) }
    }
}
