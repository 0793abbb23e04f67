import ./samples { rows_of, scene_of }

// Plays moves such as "A> B^" on a scene whose rows are separated by spaces, and draws it that way.
fn play(rows: Str, moves: Str) -> Text {
  var now = scene_of(rows).settled()
  for move in moves_of(moves) { now = now.after(move) }
  rows_of(now)
}

fn moves_of(words: Str) -> List<Move> {
  words.words().map(word => Move {
    who: if word[0] == 'A' { :a } else { :b },
    direction: Direction.all.first_where(way => way.arrow == word[1]) else panic("not an arrow"),
  })
}

test "a body follows its head" {
  expect play("..... >>AB@ #####", "A^") == "..A.. .>^B@ #####"
  expect play("..... >>AB@ #####", "A^ A>") == "..>A. ..^B@ #####"
}

test "eating adds a segment" { expect play(">A*B@ #####", "A>") == ">>AB@ #####" }

test "a head can't enter scenery, a body, even its own tail, or cross an edge" {
  expect play("AB@ #%#", each("Av", "Bv", "A>", "B<", "A<", "A^")) fails Foul.blocked
  expect play("v<.. >AB@ ####", "A^") fails Foul.blocked
}

test "a caterpillar that reaches the leaf leaves the scene, and drops its rider" {
  expect play(".B. >A@ ###", "A>") == "... .B@ ###"
  expect play(".B. >A@ ###", "A> A<") fails Foul.already_home
}

test "one segment holds up a body, so it bridges a gap that's shorter than itself" {
  expect play("B>>A...@ ####..##", "A> A> A>") == "B...>>A@ ####..##"
  expect play("B>>A...@ ####...#", "A> A> A>") fails Foul.falls_out
}

test "food and the leaf can be stood on, and landing on them does nothing" {
  expect play("AB .. *@", "") == ".. AB *@"
}

test "bark is gripped from any side, but rock and corners aren't" {
  expect play("A%B ... #@#", "") == "A%B ... #@#"
  expect play("%.# A.B ... #@#", "") == "%.# A.. ..B #@#"
  expect play(".%. A.B ... #@#", "") == ".%. ... A.B #@#"
}

test "a falling caterpillar catches bark on its way past" {
  expect play("A.B ..@ .%. ...", "") == "..B ..@ A%. ..."
}

test "a caterpillar stands on one that's held" {
  expect play("B<.. .A<% @...", "") == "B<.. .A<% @..."
}

test "caterpillars that support only each other fall together" {
  expect play("v<.. vB<. >A.. .... .... ###@", "") == ".... .... v<.. vB<. >A.. ###@"
  expect play("v<.. vB<. >A.@", "") fails Foul.falls_out
}

test "when one of a falling pair lands, the other falls on" {
  expect play("A. .B @. .. .#", "") == ".. A. @. .B .#"
}

test "a solution brings both home, with no foul and no move to spare" {
  level = scene_of("AB@ ###")
  expect level.is_solved_by(moves_of("B> A> A>"))
  expect not level.is_solved_by(moves_of(each("", "B>", "B> A>", "A> B> A> A>", "B> A> A> A>")))
  expect not scene_of("AB@ .##").is_solved_by(moves_of("B> A> A>"))
}
