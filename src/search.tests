import ./packing { Packing }
import ./samples { Kind, PlainAnswer, plain_search, random_level, scene_of }
import ./shadows { shadowed_food }

fn check_against_plain(level: Scene) { check_findings(level, search(level, Limits {})) }

fn check_findings(level: Scene, findings: Findings) {
  expect answer_of(level, findings) == plain_search(level)
}

fn answer_of(level: Scene, findings: Findings) -> PlainAnswer {
  match findings.outcome {
    :solved(moves) => {
      expect level.is_solved_by(moves)
      :fewest_moves(moves.size)
    }
    :unsolvable(_) => :no_win_among(findings.states)
    :gave_up => panic("there was no limit")
  }
}

fn fewest_moves(level: Scene) -> Int? {
  :solved(moves) = search(level, Limits {}).outcome else return none
  expect level.is_solved_by(moves)
  moves.size
}

test "it agrees with a plain search" {
  set_time_limit(120s)
  (width, height, longest) = each((5, 4, 3), (7, 5, 4))
  check_against_plain(random_level(u64(each(0..150)), width, height, longest))
}

test "it agrees with a plain search on each kind of level, at any pace" {
  set_time_limit(120s)
  for (level, answer) in each(Kind.all).answered_levels(80) {
    for pace in [Pace {}, Pace { largest_batch: 1 }, Pace { states_before_sweep: 0 }] {
      expect answer_of(level, search(level, Limits {}, pace)) == answer
    }
  }
}

test "the kinds of level reach the code that they're named for" {
  expect Kind.unshadowed_food.levels(80)
      .count(level => level.food_count() > shadowed_food and Packing.of(level).words == 1)
    >= 40
  expect Kind.much_food.levels(80).count(level => Packing.of(level).words == 2) >= 40
}

test "it agrees with a plain search where one has to climb on the other" {
  check_against_plain(scene_of("....@. ...... ...... A.>>>B ######"))
}

test "a cost that takes many batches loses no state" {
  level = random_level(u64(each(0..60)), 7, 5, 4)
  check_findings(level, search_sized<1, 1>(level, Limits {}, Pace { largest_batch: 1 }))
}

test "it agrees with a plain search when it takes turns with the sweep from the start" {
  level = random_level(u64(each(0..60)), 7, 5, 4)
  check_findings(level, search_sized<1, 1>(level, Limits {}, Pace { states_before_sweep: 0 }))
}

test "the sweep counts the same states as the search does alone, and keeps to the same limit" {
  level = scene_of(".....#@ .%...## ...*... >>A.B<. ###.###")
  eager = Pace { states_before_sweep: 0 }
  alone = search_sized<1, 1>(level, Limits {}, Pace { states_before_sweep: Int.max_value() })
  expect search_sized<1, 1>(level, Limits { max_states: alone.states }, eager) == alone
  expect search_sized<1, 1>(level, Limits { max_states: alone.states - 1 }, eager).outcome
    == :gave_up
}

// The tunnel has few states for the size of its tables, so the search would count them sooner.
test "the sweep is dropped if it needs more time than the limit is worth, or finds more states" {
  level = scene_of(">A..>B.#@ #########")
  ample = 1 << 40
  var starved = Sweep.of(level), sweep = Sweep.of(level)
  all = swept_without_a_win(edit sweep, ample, Limits {}) else panic("the leaf is walled off")
  expect swept_without_a_win(edit starved, ample, Limits { max_states: all }) is none
  expect swept_without_a_win(edit sweep, ample, Limits { max_states: all }) == all
  expect swept_without_a_win(edit sweep, ample, Limits { max_states: all - 1 }) is none
  expect starved is none and sweep is none
}

test "a level is unsolvable if someone falls out at the start" {
  expect search(scene_of("AB@ .##"), Limits {})
    == Findings { outcome: :unsolvable(:falls_out), states: 0 }
}

test "it gives up only once it's over its limit" {
  level = scene_of("....#@ >A>B#. ######")
  all = search(level, Limits {})
  expect all.outcome == :unsolvable(:out_of_states)
    and search(level, Limits { max_states: all.states }) == all
  expect search(level, Limits { max_states: all.states - 1 }).outcome == :gave_up
}

test "a limit on the moves rules out just the solutions that are longer" {
  level = random_level(u64(each(0..150)), 7, 5, 4)
  fewest = fewest_moves(level) else return
  expect search(level, Limits { max_moves: fewest - 1 }).outcome == :unsolvable(:out_of_states)
  expect search(level, Limits { max_moves: fewest + each(0, 1, 2) }).outcome is :solved(moves)
    and moves.size == fewest
}

// Both only have to walk along the floor, in the last columns of the scene.
test "each size of bitboard is used up to its last cell" {
  width = each(64, 65, 128, 129, 256, 257, 512, 513, 2048)
  expect fewest_moves(scene_of("{"A.B@".pad_start(width, '.')} {"#".repeat(width)}")) == 4
}

// A has to eat its way through a tunnel.
test "each size of body is used up to its last segment" {
  length = each(32, 33, 128, 129, 600)
  row = ">A{"*".repeat(length - 2)}@B"
  expect fewest_moves(scene_of("{row} {"#".repeat(row.size)}")) == length
}

test "it agrees with a plain search when a key takes two words" {
  set_time_limit(120s)
  levels = List
    .filled_by(200, seed => random_level(u64(seed), 6, 7, 18))
    .filter(level => Packing.of(level).words == 2)
  expect levels.size >= 20
  for level in levels { check_against_plain(level) }
}

test "a sweep that stops at a phase that's too large says nothing about the level" {
  level = scene_of("{">".repeat(13)}A.B....@ {"#".repeat(21)}")
  check_findings(level, search(level, Limits {}, Pace { states_before_sweep: 0 }))
}

// The only moves are off the ledges, and then both have to climb back up.
test "it goes on past costs that have no states" {
  level = scene_of("A.@. #..% B..% #..% {"...% ".repeat(each(1, 8, 20))}####")
  expect fewest_moves(level) is not none
  check_against_plain(level)
}

test "only a search with no limit on its states has one on its memory" {
  expect Limits.of(5) == Limits { max_states: 5 }
  expect Limits.of(none).max_states is none and 4 << 30 < Limits.of(none).room.bytes < 8_000_000_000
}

test "in any room, it either gives up or agrees with a plain search" {
  set_time_limit(120s)
  var gave_up = 0
  for (level, answer) in each(Kind.all).answered_levels(40) {
    for bits in 10..=24 {
      limits = Limits { room: Room { bytes: 1 << bits } }
      findings = search(level, limits, Pace { states_before_sweep: 0 })
      if findings.outcome is :gave_up and bits < 24 {
        gave_up += Int(findings.states > 0)
      } else {
        expect answer_of(level, findings) == answer
      }
    }
  }

  expect gave_up > 0
}

test "a round never takes more memory than the frontier said that it could" {
  for level in each(Kind.all).levels(40) {
    puzzle = Puzzle.of<4, 1>(level)
    start = puzzle.terrain.state_of<1>(level) else panic("nobody falls out")
    first = Children { by_extra_cost: [puzzle.key_of(start)] }
    var frontier = Frontier.new(puzzle.packing.words, 0, [first])
    while frontier.states() < 5000 {
      peak = frontier.peak_bytes()
      frontier.run_round(puzzle, Int.max_value(), 8192, (_, edit _) => {})
      expect 2 * 8 * puzzle.packing.words * frontier.states() <= frontier.bytes() <= peak
      if not frontier.advance() { break }
    }
  }
}
