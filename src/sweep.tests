import ./samples { Kind, PlainAnswer, plain_search, random_level, scene_of }

fn finished(level: Scene) -> Sweep {
  var sweep = Sweep.of(level) else panic("the level is small")
  sweep.advance(Int.max_value())
  sweep
}

fn check_against_plain(level: Scene) { check_answer(finished(level), plain_search(level)) }

fn check_answer(sweep: Sweep, answer: PlainAnswer) {
  match answer {
    :fewest_moves(_) => expect sweep.progress == :can_win
    :no_win_among(states) => expect (sweep.progress, sweep.states) == (:cannot_win, states)
  }
}

test "it agrees with a plain search" {
  set_time_limit(120s)
  (width, height, longest) = each((5, 4, 3), (7, 5, 4), (1, 12, 3), (12, 1, 3), (12, 2, 3))
  check_against_plain(random_level(u64(each(0..100)), width, height, longest))
}

// A body that has eaten much has too many poses for a test, so the budget leaves some unfinished.
test "it agrees with a plain search on each kind of level that it finishes" {
  set_time_limit(120s)
  var checked = 0
  for (level, answer) in each(Kind.all).answered_levels(60) {
    var sweep = Sweep.of(level) else panic("the level is small")
    sweep.advance(100_000_000)
    if sweep.progress is :unfinished { continue }
    check_answer(sweep, answer)
    checked += 1
  }

  expect checked >= 30
}

// The leaf is walled off, so that every state is counted.
test "it counts riders, falls and meals where the perches take several strips" {
  set_time_limit(120s)
  level = scene_of("....#@ .%..## ...... .*.B<. >>>>A. ###.##")
  check_against_plain(level)
  expect finished(level).poses_for(6).strip_count() > 2
}

test "it explores only what its budget pays for, and goes on from there" {
  level = scene_of(".....#@ >A*>B#. #######")
  var sweep = Sweep.of(level) else panic("the level is small")
  sweep.advance(0)
  expect sweep.progress == :unfinished and sweep.states == 0 and sweep.poses.is_empty()

  all = finished(level)
  sweep.advance(all.spent - 1)
  expect sweep.progress == :unfinished and 0 < sweep.states < all.states
  sweep.advance(all.spent)
  expect sweep.progress == :cannot_win and sweep.states == all.states
}

test "it gives no verdict on long bodies or much food" {
  expect finished(scene_of("{">".repeat(13)}AB#@ {"#".repeat(17)}")).progress == :too_large
  expect Sweep.of(scene_of("AB#@{"*".repeat(65)} {"#".repeat(69)}")) is none
  check_against_plain(scene_of("{"*".repeat(63)}@#*AB {"#".repeat(68)}"))
}

test "a phase whose size overflows is too large" {
  bodies = "{"v ".repeat(12)}A {"v ".repeat(12)}B "
  expect finished(scene_of("{bodies}{"% . . ".repeat(1356)}@")).progress == :too_large
}

test "it drops a base whose food is eaten from under it, in any strip" {
  set_time_limit(120s)
  level = scene_of("......#@ ..>>>>A# .....*.# ....B..# ##..####")
  check_against_plain(level)
  expect finished(level).poses_for(5).strip_count() > 1
}

test "in any room, it either gives no verdict or agrees with a plain search" {
  set_time_limit(120s)
  level = scene_of("@#......... ##**.AB.*** ###########")
  answer = plain_search(level)
  var too_large = 0
  for kilobytes in 0..=1000 by 10 {
    var sweep = Sweep.of(level) else panic("the level is small")
    sweep.advance(Int.max_value(), Room { bytes: 1000 * kilobytes })
    expect sweep.bytes <= 1000 * kilobytes
    if sweep.progress is :too_large { too_large += 1 } else { check_answer(sweep, answer) }
  }

  // Most of these have room for any one phase, but not for all that are explored together.
  expect 2 <= too_large <= 50
}

test "it counts only its poses once no phase is waiting" {
  sweep = finished(scene_of("@#......... ##**.AB.*** ###########"))
  expect sweep.bytes == sweep.poses.map((_, poses) => poses.bytes()).sum()
}
