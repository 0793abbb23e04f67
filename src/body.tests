const strides = strides_for(64)

fn cells_of<m>(body: Body<m>) -> List<Int> {
  var cells = List<Int>()
  body.each_cell(strides, (_, cell) => cells.push(cell))
  cells
}

fn head_at<m>(head: CellNumber) -> Body<m> { Body { head, length: 1, turns: Bits.empty<m>() } }

test "a move shifts the turns by two bits" {
  body = head_at<1>(0).grown(:right, strides).grown(:down, strides)
  expect body == Body { head: 65, length: 3, turns: Bits { words: [0b11_01] } }
  expect body.crawled(:left, strides)
    == Body { head: 1, length: 3, turns: Bits { words: [0b01_10] } }
}

test "a body agrees with a list of cells" (steps: List<(Direction, Bool)>) {
  var body = head_at<1>(2080), model: List<Int> = [2080]
  for (direction, eats) in steps.first_items(31) {
    body = if eats { body.grown(direction, strides) } else { body.crawled(direction, strides) }
    model.insert(0, model[0] + 64 * direction.columns + direction.rows)
    if not eats { _ = model.pop() }
    expect cells_of(body) == model
  }
}

test "a body that has crawled its own length keeps nothing of its old shape" {
  length = each(1, 2, 32, 33, 34, 63, 64)
  var body = head_at<2>(0), straight = head_at<2>(64 * (length - 1))
  for _ in 1..length { body = body.grown(:right, strides) }
  for _ in 1..length { body = body.crawled(:down, strides) }
  for _ in 1..length { straight = straight.grown(:down, strides) }
  expect body == straight
}
