// The rules of the puzzle, written plainly, a cell at a time. The search has a fast version of its
// own, which calls none of these functions, and its answers are played back here.
part of scene

pub data Move { who: Caterpillar, direction: Direction }

// Why a move isn't allowed.
pub type Foul = already_home | blocked | falls_out

pub fn Scene.is_won(self) -> Bool { @a.is_empty() and @b.is_empty() }

// Returns whether every move is allowed, and they bring both caterpillars to the leaf.
pub fn Scene.is_solved_by(self, moves: [Move]) -> Bool {
  claim result == @model().is_solved_by(moves)

  var now = @settled() catch _ { return false }
  for played, move in moves {
    invariant @model().is_solved_by(moves) == now.model().is_won_by(moves[played..])

    now = now.after(move) catch _ { return false }
  }

  now.is_won()
}

// Makes a move, and then lets everything fall.
pub fn Scene.after(take self, move: Move) -> Scene {
  claim if succeeds { is_at_rest(result) }
  claim match (old self).model().after(move) {
    some(next) => succeeds and identical(result.model(), next)
    none => fails
  }

  @crawl(move)
  @settled()
}

fn Scene.crawl(edit self, move: Move) {
  claim succeeds == (old self).model().can_crawl(move)
  claim if succeeds { identical(@model(), (old self).model().crawled(move)) }

  // Until the mover leaves the scene, the bodies gain a segment for each thing that goes.
  claim if succeeds and not @body(move.who).is_empty() {
    @a.size + @b.size + @things.size == old (@a.size + @b.size + @things.size)
  }

  // Only food ever goes.
  claim every cell, thing in old @things { thing is :food or @things.get(cell) == thing }

  body = copy @body(move.who)
  head = body.first() else fail Foul.already_home
  target = head.step(move.direction)
  is_inside = 0 <= target.column < @width and 0 <= target.row < @height
  if not is_inside or @a.has(target) or @b.has(target) { fail Foul.blocked }

  var moved: List<Cell> = [target]
  match @things.get(target) {
    some(:rock) | some(:bark) => fail Foul.blocked
    some(:leaf) => moved.clear()
    some(:food) => {
      _ = @things.swap_remove(target)
      moved.extend(body)
    }
    none => moved.extend(body[..body.size - 1])
  }

  if move.who is :a { @a = moved } else { @b = moved }
}

// Drops whoever isn't held up, a row at a time, until both are.
pub fn Scene.settled(take self) -> Scene {
  claim match (old self).model().settled() {
    some(landed) => succeeds and identical(result.model(), landed)
    none => fails
  }

  claim if succeeds { is_at_rest(result) }

  // Falling changes nobody's length, and a scene that's at rest stays as it is.
  claim if succeeds {
    result.a.size == old @a.size and result.b.size == old @b.size
  }

  claim if is_at_rest(old self) { succeeds and result == old self }

  // Each body goes straight down in one piece, and nothing else moves or is eaten.
  claim if succeeds {
    has_fallen(old @a, result.a) and has_fallen(old @b, result.b)
  }

  claim if succeeds { identical(result.things, old @things) }

  loop {
    invariant if is_at_rest(old self) { identical(self, old self) }
    invariant has_fallen(old @a, @a) and has_fallen(old @b, @b)
    invariant identical(@model().settled(), (old self).model().settled())

    is_a_held = @is_held(@a, @b)
    is_b_held = @is_held(@b, @a)
    if is_a_held and is_b_held { return self }

    spec next = @model().dropped()
    a = if is_a_held { @a } else { lowered(@a) }
    b = if is_b_held { @b } else { lowered(@b) }
    prove spots(a) == next.a and spots(b) == next.b
    prove is_within(a, next.width, next.height) == next.encloses(next.a)
    prove is_within(b, next.width, next.height) == next.encloses(next.b)
    if not is_within(a, @width, @height) or not is_within(b, @width, @height) {
      fail Foul.falls_out
    }

    (@a, @b) = (a, b)

    // Whatever a body could fall into would have held it up.
    prove every cell in @a { not @things.has(cell) and not @b.has(cell) }
    prove every cell in @b { not @things.has(cell) }
    prove identical(@model(), next)
  }
}

// Standing on the other caterpillar only counts if that one is anchored.
fn Scene.is_held(self, body: [Cell], other: [Cell]) -> Bool {
  claim result == @model().is_held(spots(body), spots(other))
  claim result
    == (body.size == 0 or has_hold(self, body) or (lies_on(body, other) and has_hold(self, other)))

  body.is_empty()
    or @is_anchored(body)
    or (@is_anchored(other) and body.any(cell => other.has(cell.step(:down))))
}

// A body is stiff, so one segment that stands on something or grips bark holds up all of it.
fn Scene.is_anchored(self, body: [Cell]) -> Bool {
  claim result == @model().has_hold(spots(body))
  claim result == has_hold(self, body)

  body.any(cell => @things.has(cell.step(:down)) or @grips(cell))
}

fn Scene.grips(self, cell: Cell) -> Bool {
  @things.get(cell.step(:left)) == :bark
    or @things.get(cell.step(:right)) == :bark
    or @things.get(cell.step(:up)) == :bark
}

fn lowered(body: [Cell]) -> List<Cell> {
  claim spots(result) == model.lowered(spots(body))

  body.map(cell => cell.step(:down))
}

// Nothing hangs in the air: each caterpillar has a hold of its own, or else lies on one that has.
// So two that support only each other are never at rest.
spec fn is_at_rest(scene: Scene) -> Bool {
  (scene.a.size == 0
      or has_hold(scene, scene.a)
      or (lies_on(scene.a, scene.b) and has_hold(scene, scene.b)))
    and (scene.b.size == 0
      or has_hold(scene, scene.b)
      or (lies_on(scene.b, scene.a) and has_hold(scene, scene.a)))
}

spec fn has_hold(scene: Scene, body: [Cell]) -> Bool {
  opaque

  any cell in body {
    any place, thing in scene.things {
      is_just_above(cell, place) or (thing is :bark and share_a_side(cell, place))
    }
  }
}

spec fn lies_on(upper: [Cell], lower: [Cell]) -> Bool {
  any high in upper {
    any low in lower { is_just_above(high, low) }
  }
}

// Every segment is in the same column, and the same number of rows further down, if any.
spec fn has_fallen(from: [Cell], to: [Cell]) -> Bool {
  to.size == from.size and every i in 0..to.size {
    to[i].column == from[i].column
      and 0 <= to[i].row - from[i].row
      and to[i].row - from[i].row == to[0].row - from[0].row
  }
}

spec fn is_just_above(high: Cell, low: Cell) -> Bool {
  high.column == low.column and high.row + 1 == low.row
}
