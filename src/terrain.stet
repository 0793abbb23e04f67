// The rules of the puzzle on bitboards, which is how the search plays them. A bitboard has n words,
// and a bit for each cell. The cells are numbered down each column, so to fall is to shift by one.
part encoding, proofs/terrain, proofs/falling, proofs/crawling

import ./bits { Bits }
import ./body {
  Body, CellNumber, Strides, are_strides_for, cells_are_the_spots, follower_shows, number_of,
  step_adds_stride, strides_for,
}
import ./grid { Cell, Direction }
import ./model { Model, Spot, lowered }
import ./scene { Caterpillar, Move, Scene, is_sound, spots }

// All that a move can change. Bit i of `uneaten` stands for the terrain's ith piece of food.
pub data State<m> { bodies: [Body<m>; 2], uneaten: Bits<m> }

pub inline fn State.is_won<m>(self) -> Bool { @bodies[0].is_home() and @bodies[1].is_home() }

// All that a move can't change.
pub type Terrain<n> {
  pub readonly width: Int,
  pub readonly height: Int,
  pub readonly strides: Strides,
  // For each cell, a bit for each Direction that has no scenery or edge in the way.
  pub readonly exits: [u8; 64 * n],
  pub readonly leaves: Bits<n>,
  pub readonly holds: Bits<n>,  // The cells that are on top of scenery or a leaf, or next to bark.
  bottom_row: Bits<n>,
  pub readonly food: List<CellNumber>,
}

// A state with its bitboards. Each body's cells are at the same index as the body.
type Position<n, m> { state: State<m>, cells: [Bits<n>; 2], food: Bits<n> }

pub fn Terrain.of<n>(level: Scene) -> Terrain<n> {
  require level.width * level.height <= 64 * n
  claim result.fits(level.model())

  var terrain = Terrain {
    width: level.width,
    height: level.height,
    strides: strides_for(level.height),
    exits: [0; 64 * n],
    leaves: Bits.empty<n>(),
    holds: Bits.empty<n>(),
    bottom_row: Bits.empty<n>(),
    food: [],
  }

  for column in 0..level.width {
    invariant terrain.is_built_up_to(level.model(), column * level.height)

    for row in 0..level.height { terrain.add_cell(level, Cell { column, row }) }
  }

  terrain
}

fn Terrain.add_cell<n>(edit self, level: Scene, cell: Cell) {
  proved require level.model().is_inside(Spot.of(cell))
  proved require @is_built_up_to(level.model(), number_of(Spot.of(cell), level.height))
  claim @is_built_up_to(level.model(), number_of(Spot.of(cell), level.height) + 1)

  number = @number_of(cell)
  if level.things.get(cell) == :leaf { @leaves.add(number) }
  if level.things.get(cell) == :food { @food.push(number) }
  if cell.row == level.height - 1 { @bottom_row.add(number) }
  if has_lasting_hold(level, cell) { @holds.add(number) }
  @exits[number] = exits_of(level, cell)
}

fn has_lasting_hold(level: Scene, cell: Cell) -> Bool {
  claim result == is_lasting_hold(level.model(), Spot.of(cell))

  for direction in Direction.all {
    thing = level.things.get(cell.step(direction))
    is_floor = direction is :down and (thing == :rock or thing == :leaf)
    if thing == :bark or is_floor { return true }
  }

  false
}

fn exits_of(level: Scene, cell: Cell) -> u8 {
  claim result == exits_at(level.model(), Spot.of(cell))

  var exits: u8 = 0
  for direction in Direction.all {
    next = cell.step(direction)
    thing = level.things.get(next)
    is_inside = 0 <= next.column < level.width and 0 <= next.row < level.height
    if is_inside and thing != :rock and thing != :bark { exits |= u8(1) << Int(direction) }
  }

  exits
}

pub fn Terrain.number_of<n>(self, cell: Cell) -> CellNumber {
  claim result == number_of(Spot.of(cell), @height)

  cell.column * @height + cell.row
}

// Returns none if there's scenery or an edge in the way.
pub fn Terrain.neighbor<n>(self, cell: CellNumber, direction: Direction) -> CellNumber? {
  way = Int(direction)
  if @exits[cell] >> way & 1 == 0 { none } else { cell + @strides[way] }
}

pub inline fn Terrain.direction_between<n>(self, from: CellNumber, to: CellNumber) -> Direction? {
  Direction.all.first_where(
    direction => from + @strides[Int(direction)] == to and @neighbor(from, direction) == to
  )
}

// One that's home needs no hold.
pub inline fn Terrain.is_held_by_scenery<n, m>(self, body: Body<m>) -> Bool {
  var is_held = body.is_home()
  body.each_cell(@strides, (_, cell) => { is_held |= @holds.has(cell) })
  is_held
}

// Encodes a scene of this terrain once it has come to rest. Returns none if someone falls out.
pub fn Terrain.state_of<n, m>(self, scene: Scene) -> State<m>? {
  claim if @fits(scene.model()) { @agrees(result, scene.model().settled()) }

  bodies = [@body_of<m>(scene.body(:a)), @body_of<m>(scene.body(:b))]
  state = State { bodies, uneaten: @uneaten_in<m>(scene) }
  prove if @fits(scene.model()) { @shows(state, scene.model()) } by { is_sound(scene) }
  @settled(state)
}

fn Terrain.uneaten_in<n, m>(self, scene: Scene) -> Bits<m> {
  claim if @fits(scene.model()) { @shows_food(result, scene.model()) }

  var uneaten = Bits.empty<m>()
  for cell, thing in scene.things {
    invariant every place, what in scene.things {
      if what is :food and not _rest.has(place) {
        @has_food(uneaten, number_of(Spot.of(place), @height))
      }
    }

    invariant every i in 0..@food.size {
      if uneaten.is_set(i) {
        any place, what in scene.things {
          what is :food and @food[i] == number_of(Spot.of(place), @height)
        }
      }
    }

    if thing is :food { uneaten.add(@food_index(@number_of(cell))) }
  }

  uneaten
}

// Lets everything fall. Returns none if someone falls out.
pub fn Terrain.settled<n, m>(self, state: State<m>) -> State<m>? {
  claim every now: Model {
    if @shows(state, now) { @agrees(result, now.settled()) }
  }

  var position = @position_of(state)
  if @settle(edit position) { position.state } else { none }
}

// Grows a body from its tail.
fn Terrain.body_of<n, m>(self, cells: [Cell]) -> Body<m> {
  require cells.size <= 32 * m
  claim if are_strides_for(@strides, @height) { result.shows(spots(cells), @height) }

  tail = cells.last() else return Body.home<m>()
  var body = Body { head: @number_of(tail), length: 1, turns: Bits.empty<m>() }
  for i in reverse 1..cells.size {
    invariant if are_strides_for(@strides, @height) { body.shows(spots(cells)[i - 1..], @height) }

    spec was = body
    direction = cells[i].direction_to(cells[i - 1]) else panic("a body is connected")
    body = body.grown(direction, @strides)
    proof if are_strides_for(@strides, @height) {
      follower_shows(body, was, spots(cells)[i..], direction, @strides, @height)
    }
  }

  body
}

fn Terrain.food_index<n>(self, cell: CellNumber) -> Size {
  @food.find(cell) else panic("food stays where the level has it")
}

inline fn Terrain.position_of<n, m>(self, state: State<m>) -> Position<n, m> {
  claim identical(result.state, state)
  claim every now: Model {
    if @shows(state, now) { @draws(result, now) }
  }

  cells = [@cells_of(state.bodies[0]), @cells_of(state.bodies[1])]
  Position { state, cells, food: @food_cells(state.uneaten) }
}

inline fn Terrain.cells_of<n, m>(self, body: Body<m>) -> Bits<n> {
  claim every segments: List<Spot> {
    if are_strides_for(@strides, @height) and body.shows(segments, @height) {
      covers(result, segments, @height)
    }
  } by {
    cells_are_the_spots(body, segments, @strides, @height)
  }

  var cells = Bits.empty<n>()
  body.each_cell(@strides, (done, cell) => {
    invariant every i in 0..done { cells.is_set(body.cell(i, @strides)) }
    invariant every at in 0..64 * n {
      if cells.is_set(at) {
        any i in 0..done { body.cell(i, @strides) == at }
      }
    }

    cells.add(cell)
  })

  cells
}

inline fn Terrain.food_cells<n, m>(self, uneaten: Bits<m>) -> Bits<n> {
  claim @draws_food(result, uneaten)

  var cells = Bits.empty<n>()
  for word in 0..m {
    invariant @draws_food_before(cells, uneaten, 64 * word)

    uneaten.each_set_in(word, next => {
      invariant @draws_food_before(cells, uneaten, next)

      cells.add(@food[next])
    })
  }

  cells
}

// Visits each move that's allowed, with the state that it leaves once everything has fallen.
pub inline fn Terrain.each_move<n, m>(self, state: State<m>, visit: fn(Move, State<m>)) {
  claim before offer<m>(move, next, _) { @leads_to(state, move, next) }

  // No move that the rules allow is left out.
  claim every move: Move { offer<m>(move) called or @leads_to(state, move, none) }

  position = @position_of(state)
  for who in 0..2 {
    invariant every move: Move {
      Int(move.who) >= who or offer<m>(move) called or @leads_to(state, move, none)
    }

    @each_move_of(position, who, visit)
  }
}

inline fn Terrain.each_move_of<n, m>(
  self,
  position: Position<n, m>,
  who: Int,
  visit: fn(Move, State<m>),
) {
  proved require @is_drawn(position)
  claim before offer<m>(move, next, _) { @leads_to(position.state, move, next) }
  claim every move: Move {
    Int(move.who) != who or offer<m>(move) called or @leads_to(position.state, move, none)
  }

  body = position.state.bodies[who]
  (tail, keeps_a_hold) = @tail_of(body)
  is_other_safe =
    position.state.bodies[1 - who].is_home() | position.cells[1 - who].overlaps(@holds)
  edible = @leaves.union(position.food)
  var exits = @free_exits(position, who)
  prove every move: Move {
    @is_free(position, move) or @leads_to(position.state, move, none)
  } by {
    blocked_move_agrees(self, position, move)
  }

  while exits != 0 {
    invariant every move: Move {
      if Int(move.who) == who and has_bit(exits, Int(move.direction)) { @is_free(position, move) }
    }

    invariant every move: Move {
      Int(move.who) != who
        or has_bit(exits, Int(move.direction))
        or offer<m>(move) called
        or @leads_to(position.state, move, none)
    }

    move = Move { who: Caterpillar.all[who], direction: take_first(edit exits) }
    target = body.head + @strides[Int(move.direction)]
    prove Int(move.who) == who and @is_free(position, move)

    // Most moves eat nothing and leave both with a hold, so the shift is all that they need.
    if is_other_safe & (keeps_a_hold | @holds.has(target)) & (not edible.has(target)) {
      offer(move, @shifted(position, move), visit)
    } else {
      fallen = @after_from(position, move, tail)
      proof free_move_agrees(self, position, move, fallen)
      if fallen is some(next) { offer(move, next, visit) }
    }
  }
}

inline fn Terrain.shifted<n, m>(self, before: Position<n, m>, move: Move) -> State<m> {
  proved require @is_drawn(before) and @is_free(before, move) and @is_just_a_shift(before, move)
  claim @leads_to(before.state, move, result) by { shift_agrees(self, before, move, result) }

  state = before.state
  crawled = state.bodies[Int(move.who)].crawled(move.direction, @strides)
  bodies = if move.who is :a { [crawled, state.bodies[1]] } else { [state.bodies[0], crawled] }
  State { bodies, uneaten: state.uneaten }
}

// A claim can't name the calls of a parameter, so `each_move` makes them all through this.
inline fn offer<m>(move: Move, next: State<m>, visit: fn(Move, State<m>)) { visit(move, next) }

inline fn take_first(edit exits: u8) -> Direction {
  claim has_bit(old exits, Int(result))
  claim every way in 0..4 {
    has_bit(exits, way) == (way != Int(result) and has_bit(old exits, way))
  }

  first = Direction.all[exits.trailing_zeros()]
  exits &= exits - 1
  first
}

// Returns the body's last cell, and whether any other segment has a hold.
inline fn Terrain.tail_of<n, m>(self, body: Body<m>) -> (CellNumber, Bool) {
  claim @is_tail(result.0, body)
  claim if result.1 { @has_hold_before(body, body.length - 1) }

  var tail = body.head, holds = 0
  body.each_cell(@strides, (done, cell) => {
    // The tail so far is the latest cell.
    invariant tail == body.cell(done - 1, @strides) and done <= 32 * m

    // Only real holds are counted.
    invariant if holds > 0 { @has_hold_before(body, done) }

    // Any hold that isn't the latest cell's is an earlier one's.
    invariant if holds > Int(@holds.is_set(tail)) { @has_hold_before(body, done - 1) }

    tail = cell
    holds += Int(@holds.has(cell))
  })

  (tail, holds > Int(@holds.has(tail)))
}

// Returns a bit for each Direction that a head can go in. No branch here is hard to predict.
inline fn Terrain.free_exits<n, m>(self, position: Position<n, m>, who: Int) -> u8 {
  claim every move: Move {
    if Int(move.who) == who {
      has_bit(result, Int(move.direction)) == @is_free(position, move)
    }
  }

  body = position.state.bodies[who]
  if body.is_home() {
    0
  } else {
    @exits_past(body.head, position.cells[0].union(position.cells[1]))
  }
}

inline fn Terrain.exits_past<n>(self, head: CellNumber, occupied: Bits<n>) -> u8 {
  claim head < 64 * n
  claim every way in 0..4 {
    has_bit(result, way)
      == (has_bit(@exits[head], way) and not occupied.is_set(head + @strides[way]))
  }

  var free: u8 = 0
  for way in 0..4 {
    // Where there's no exit, this looks at the head's own cell.
    stride = Int(@exits[head] >> way & 1) * @strides[way]
    free |= u8(not occupied.has(head + stride)) << way
  }

  free & @exits[head]
}

// Makes a move that isn't blocked. Returns none if someone falls out of the scene.
pub fn Terrain.after<n, m>(self, state: State<m>, move: Move) -> State<m>? {
  claim every now: Model {
    if @shows(state, now) and now.can_crawl(move) { @agrees(result, now.after(move)) }
  }

  (tail, _) = @tail_of(state.bodies[Int(move.who)])
  @after_from(@position_of(state), move, tail)
}

inline fn Terrain.after_from<n, m>(
  self,
  before: Position<n, m>,
  move: Move,
  tail: CellNumber,
) -> State<m>? {
  proved require @is_tail(tail, before.state.bodies[Int(move.who)])
  claim every now: Model {
    if @draws(before, now) and now.can_crawl(move) { @agrees(result, now.after(move)) }
  }

  var position = copy before
  @crawl(edit position, move, tail)
  if @settle(edit position) { position.state } else { none }
}

inline fn Terrain.crawl<n, m>(self, edit position: Position<n, m>, move: Move, tail: CellNumber) {
  proved require @is_tail(tail, position.state.bodies[Int(move.who)])
  claim every now: Model {
    if @draws(old position, now) and now.can_crawl(move) { @draws(position, now.crawled(move)) }
  } by {
    redrawing_agrees(self, old position, position, now, move)
  }

  who = Int(move.who)
  body = position.state.bodies[who]
  target = body.head + @strides[Int(move.direction)]
  if @leaves.has(target) {
    position.state.bodies[who] = Body.home<m>()
    position.cells[who] = Bits.empty<n>()
  } else if position.food.has(target) {
    position.state.bodies[who] = body.grown(move.direction, @strides)
    position.state.uneaten.remove(@food_index(target))
    position.cells[who].add(target)
    position.food.remove(target)
  } else {
    position.state.bodies[who] = body.crawled(move.direction, @strides)
    position.cells[who].add(target)
    position.cells[who].remove(tail)
  }
}

// Drops whoever isn't held up, a row at a time. Returns false if someone falls out of the scene.
inline fn Terrain.settle<n, m>(self, edit position: Position<n, m>) -> Bool {
  claim every start: Model {
    if @draws(old position, start) {
      if result {
        start.settled() is some(end) and @shows(position.state, end)
      } else {
        start.settled() is none
      }
    }
  }

  spec var rows = 0
  loop {
    invariant every start: Model {
      if @draws(old position, start) {
        @draws(position, falling(start, rows))
          and identical(falling(start, rows).settled(), start.settled())
      }
    }

    match @drop(edit position) {
      :at_rest => return true
      :fell_out => return false
      :fell => {}
    }

    spec rows += 1
  }
}

type Drop = at_rest | fell | fell_out

// Lowers whoever isn't held up by one row.
inline fn Terrain.drop<n, m>(self, edit position: Position<n, m>) -> Drop {
  claim every now: Model {
    if @draws(old position, now) {
      match result {
        :at_rest => @draws(position, now) and identical(now.settled(), some(now))
        :fell =>
          @draws(position, now.dropped()) and identical(now.dropped().settled(), now.settled())
        :fell_out => now.settled() is none
      }
    }
  }

  spec before = position
  below = [@below(position.cells[0]), @below(position.cells[1])]
  is_anchored = [@is_anchored(position, 0, below[0]), @is_anchored(position, 1, below[1])]
  prove every now: Model {
    if @draws(before, now) {
      @tests_agree(before, now, 0, below[0]) and @tests_agree(before, now, 1, below[1])
    }
  } by {
    // The same reasoning covers each body.
    support_agrees(self, before, now, 0, below[0])
    support_agrees(self, before, now, 1, below[1])
  }

  if is_anchored[0] & is_anchored[1] { return :at_rest }

  // Support only passes from one that's anchored, so two that hold each other both fall.
  for who in 0..2 {
    if is_anchored[who] { continue }
    if is_anchored[1 - who] and below[who].overlaps(position.cells[1 - who]) { return :at_rest }
    if position.cells[who].overlaps(@bottom_row) { return :fell_out }
    position.cells[who] = below[who]
    position.state.bodies[who].head += 1
  }

  prove every now: Model {
    if @draws(before, now) {
      @draws(position, now.dropped()) and identical(now.dropped().settled(), now.settled())
    }
  } by {
    drop_agrees(self, before, position, now, below)
  }

  :fell
}

// Without the bottom row, nothing wraps around to the top of the next column.
inline fn Terrain.below<n>(self, cells: Bits<n>) -> Bits<n> {
  claim @is_below(result, cells)

  cells.without(@bottom_row).shifted(1)
}

inline fn Terrain.is_anchored<n, m>(
  self,
  position: Position<n, m>,
  who: Int,
  below: Bits<n>,
) -> Bool {
  position.state.bodies[who].is_home()
    | position.cells[who].overlaps(@holds)
    | below.overlaps(position.food)
}
