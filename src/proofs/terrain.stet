// Lemmas for the proof that a terrain fits its level.
part of terrain

// Just the cells with lower numbers than `next` have been added.
spec fn Terrain.is_built_up_to<n>(self, level: Model, next: Int) -> Bool {
  @width == level.width
    and @height == level.height
    and are_strides_for(@strides, @height)
    and (every j in 0..@food.size {
      @food[j] < next and every i in 0..j { @food[i] != @food[j] }
    })
    and (every at in next..64 * n {
      not @leaves.is_set(at) and not @holds.is_set(at) and not @bottom_row.is_set(at)
    })
    and every spot: Spot {
      if level.is_inside(spot) and number_of(spot, @height) < next { @fits_at(level, spot) }
    }
}
