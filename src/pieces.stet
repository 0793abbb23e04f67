// The scenery and food that a designer could take away.
import ./grid { Cell, Direction }
import ./keep { Rectangle, is_kept }
import ./scene { Scene, Thing }

// One cell of scenery or food.
pub data Piece { cell: Cell, thing: Thing }

// Lists all the scenery and food, in reading order.
pub fn pieces_of(level: Scene) -> List<Piece> {
  claim every piece: Piece {
    result.has(piece) == (piece.thing is not :leaf and level.things.get(piece.cell) == piece.thing)
  }

  level.things
    .filter_map((cell, thing) => if thing is :leaf { none } else { Piece { cell, thing } })
    .sorted_by(piece => (piece.cell.row, piece.cell.column))
}

pub fn unkept_pieces(level: Scene, kept: [Rectangle]) -> List<Piece> {
  claim every piece: Piece { result.has(piece) == is_unkept_piece(level, kept, piece) }

  pieces_of(level).filter(piece => not keep.covers(kept, piece.cell))
}

pub spec fn is_unkept_piece(level: Scene, kept: [Rectangle], piece: Piece) -> Bool {
  piece.thing is not :leaf
    and level.things.get(piece.cell) == piece.thing
    and not is_kept(kept, piece.cell)
}

// Nothing can touch a piece that has only scenery and edges around it, so it changes no move.
pub fn is_buried(level: Scene, piece: Piece) -> Bool {
  Direction.all.all(direction => not level.is_open(piece.cell.step(direction)))
}
