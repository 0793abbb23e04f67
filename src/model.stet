// The rules of the puzzle as README.md gives them. None of this runs. The plain rules and the
// bitboards are each proved against it, so it mustn't call their code.
import ./grid { Cell, Direction, Margin }
import ./scene { Caterpillar, Dimension, Move, Thing }

// A cell, which may be any distance outside the scene.
pub spec data Spot { column: Int, row: Int }

pub spec fn Spot.of(cell: Cell) -> Spot { Spot { column: cell.column, row: cell.row } }

pub spec fn Spot.step(self, direction: Direction) -> Spot {
  match direction {
    :up => Spot { ..self, row: @row - 1 }
    :down => Spot { ..self, row: @row + 1 }
    :left => Spot { ..self, column: @column - 1 }
    :right => Spot { ..self, column: @column + 1 }
  }
}

pub spec fn Spot.is_beside(self, other: Spot) -> Bool {
  other == @step(:up) or other == @step(:down) or other == @step(:left) or other == @step(:right)
}

// A body goes from the head to the tail, and is empty once it has reached a leaf.
pub spec data Model {
  width: Dimension,
  height: Dimension,
  things: SpecMap<Cell, Thing>,
  a: List<Spot>,
  b: List<Spot>,
}

pub spec fn Model.body(self, who: Caterpillar) -> [Spot] {
  if who is :a { @a } else { @b }
}

pub spec fn Model.is_inside(self, spot: Spot) -> Bool {
  0 <= spot.column < @width and 0 <= spot.row < @height
}

pub spec fn Model.thing_at(self, spot: Spot) -> Thing? {
  if @is_inside(spot) { @things.get(Cell { column: spot.column, row: spot.row }) } else { none }
}

// There's no edge, rock or bark here.
pub spec fn Model.is_open(self, spot: Spot) -> Bool {
  @is_inside(spot) and @thing_at(spot) != :rock and @thing_at(spot) != :bark
}

// Each body is connected and inside the scene, and overlaps neither itself nor anything else.
pub spec fn Model.is_sound(self) -> Bool {
  @has_room_for(@a) and @has_room_for(@b) and every spot in @a { not @b.has(spot) }
}

pub spec fn Model.has_room_for(self, body: [Spot]) -> Bool {
  (every spot in body { @is_inside(spot) and @thing_at(spot) is none })
    and (every j in 0..body.size {
      every i in 0..j { body[i] != body[j] }
    })
    and every i in 1..body.size { body[i].is_beside(body[i - 1]) }
}

// A head can't enter rock, bark or a body, even its own tail, or cross the edge.
pub spec fn Model.can_crawl(self, move: Move) -> Bool {
  head = @body(move.who).first() else return false
  target = head.step(move.direction)
  @is_open(target) and not @a.has(target) and not @b.has(target)
}

// The body follows its head, grows if that enters food, and goes home if it enters a leaf.
pub spec fn Model.crawled(self, move: Move) -> Model {
  require @can_crawl(move)

  body = @body(move.who)
  target = body[0].step(move.direction)
  var things = @things, moved: List<Spot> = []
  if @thing_at(target) == :food {
    things = things.without(Cell { column: target.column, row: target.row })
    moved = [target] + body
  } else if @thing_at(target) != :leaf {
    moved = [target] + body[..body.size - 1]
  }

  if move.who is :a {
    Model { ..self, things, a: moved }
  } else {
    Model { ..self, things, b: moved }
  }
}

// A segment here is on top of something, or next to bark.
pub spec fn Model.is_hold(self, spot: Spot) -> Bool {
  @thing_at(spot.step(:down)) is not none
    or @thing_at(spot.step(:up)) == :bark
    or @thing_at(spot.step(:left)) == :bark
    or @thing_at(spot.step(:right)) == :bark
}

pub spec fn Model.has_hold(self, body: [Spot]) -> Bool {
  any spot in body { @is_hold(spot) }
}

pub spec fn lies_on(upper: [Spot], lower: [Spot]) -> Bool {
  any spot in upper { lower.has(spot.step(:down)) }
}

// Lying on the other only counts if that has a hold of its own.
pub spec fn Model.is_held(self, body: [Spot], other: [Spot]) -> Bool {
  body.size == 0 or @has_hold(body) or (lies_on(body, other) and @has_hold(other))
}

pub spec fn Model.is_at_rest(self) -> Bool { @is_held(@a, @b) and @is_held(@b, @a) }

pub spec fn lowered(body: [Spot]) -> [Spot] { body.map(spot => spot.step(:down)) }

// Whoever isn't held goes down a row.
pub spec fn Model.dropped(self) -> Model {
  Model {
    ..self,
    a: if @is_held(@a, @b) { @a } else { lowered(@a) },
    b: if @is_held(@b, @a) { @b } else { lowered(@b) },
  }
}

pub spec fn Model.encloses(self, body: [Spot]) -> Bool {
  every spot in body { @is_inside(spot) }
}

// They fall until both are held. This is none if someone drops out of the scene.
pub spec fn Model.settled(self) -> Model? {
  decreases @rows_under(@a) + @rows_under(@b)

  if @is_at_rest() { return self }
  next = @dropped()
  if @encloses(next.a) and @encloses(next.b) { next.settled() } else { none }
}

pub spec fn Model.rows_under(self, body: [Spot]) -> Int {
  if body.size == 0 { 0 } else { max(@height - body[0].row, 0) }
}

// This is none if the move isn't allowed.
pub spec fn Model.after(self, move: Move) -> Model? {
  if @can_crawl(move) { @crawled(move).settled() } else { none }
}

// Every move is allowed, and after the last one both are home.
pub spec fn Model.is_won_by(self, moves: [Move]) -> Bool {
  decreases moves.size

  if moves.size == 0 { return @a.size == 0 and @b.size == 0 }
  @after(moves[0]) is some(next) and next.is_won_by(moves[1..])
}

// They fall before the first move, too.
pub spec fn Model.is_solved_by(self, moves: [Move]) -> Bool {
  @settled() is some(start) and start.is_won_by(moves)
}

// The moves are allowed for as long as it takes this caterpillar to reach a leaf.
pub spec fn Model.brings_home(self, who: Caterpillar, moves: [Move]) -> Bool {
  decreases moves.size

  if @body(who).size == 0 { return true }
  moves.size > 0 and @after(moves[0]) is some(next) and next.brings_home(who, moves[1..])
}

// No moves bring this caterpillar to a leaf, whatever becomes of the other.
pub spec fn Model.is_stranded(self, who: Caterpillar) -> Bool {
  start = @settled() else return true
  every moves: List<Move> { not start.brings_home(who, moves) }
}

// Where this spot was before the margin was cut off.
pub spec fn Spot.uncropped(self, margin: Margin) -> Spot {
  Spot { column: @column + margin.left, row: @row + margin.top }
}

// This lacks just the margin, and has all that the whole scene has, in the same places.
pub spec fn Model.is_crop_of(self, whole: Model, margin: Margin) -> Bool {
  whole.width == margin.left + @width + margin.right
    and whole.height == margin.top + @height + margin.bottom
    and whole.a == @a.map(spot => spot.uncropped(margin))
    and whole.b == @b.map(spot => spot.uncropped(margin))
    and every spot: Spot { @thing_at(spot) == whole.thing_at(spot.uncropped(margin)) }
}

pub proof fn crawling_is_sound(now: Model, move: Move) {
  require now.is_sound(), now.can_crawl(move)
  claim now.crawled(move).is_sound()
}

pub proof fn dropping_is_sound(now: Model) {
  require now.is_sound(), now.encloses(now.dropped().a), now.encloses(now.dropped().b)
  claim now.dropped().is_sound()
}
