// A part of the search: the endings of a puzzle that are left after some assumptions.
part proofs/branch

import ./puzzle { Choice, Pairing, Puzzle }

// Whether a team is assumed to stay within its room, or to go over.
pub type Fate = open | within | over

pub data Branch {
  fates: List<Fate>,     // for each team
  picks: List<Choice?>,  // for each game, the choice that it's assumed to take
}

pub spec fn Branch.is_part_of(self, puzzle: Puzzle) -> Bool {
  @fates.size == puzzle.room.size and @picks.size == puzzle.games.size
}

// Whether `taken` solves the puzzle, and agrees with the branch's assumptions.
pub spec fn Branch.has_solution(self, puzzle: Puzzle, taken: [Choice]) -> Bool {
  @is_part_of(puzzle)
    and puzzle.is_solved_by(taken)
    and (every index, pick in @picks { pick is none or pick == taken[index] })
    and every team, fate in @fates {
      fate is :open or (fate is :over) == (puzzle.load(taken, team) > puzzle.room[team])
    }
}

pub spec fn Branch.is_dead_end(self, puzzle: Puzzle) -> Bool {
  every taken: List<Choice> { not @has_solution(puzzle, taken) }
}

pub fn Branch.whole(puzzle: Puzzle) -> Branch {
  claim every taken: List<Choice> {
    result.has_solution(puzzle, taken) == puzzle.is_solved_by(taken)
  }

  Branch {
    fates: List.filled(puzzle.room.size, Fate.open),
    picks: List<Choice?>.filled(puzzle.games.size, none),
  }
}

// Holds every open team within its room if no more may go over. Returns false if too many are over
// already.
pub fn Branch.narrow(edit self, puzzle: Puzzle) -> Bool {
  claim @picks == old @picks
  claim every taken: List<Choice> {
    if (old self).has_solution(puzzle, taken) { result and @has_solution(puzzle, taken) }
  }

  over = @fates.count(fate => fate is :over)
  if over == puzzle.spare {
    @fates = @fates.map(fate => if fate is :open { :within } else { fate })
  }

  over <= puzzle.spare
}

// Returns true if the teams in a group all have to stay within their room, and their games have to
// put more load on them than they have room for between them.
pub fn Branch.is_overloaded(self, puzzle: Puzzle, group: [Bool]) -> Bool {
  require group.size == puzzle.room.size,
    @fates.size == group.size,
    @picks.size == puzzle.games.size
  claim if result { @is_dead_end(puzzle) }

  var room = 0
  for team, is_member in group {
    // This is the sum that `group_has_room` compares the load with.
    invariant room
      == range_list(0, team).sum(done => if group[done] { puzzle.room[done] } else { 0 })
    invariant every done in 0..team {
      if group[done] { @fates[done] is :within }
    }

    if not is_member { continue }
    if @fates[team] is not :within { return false }
    room += puzzle.room[team]
  }

  var load = 0
  for index, game in puzzle.games {
    invariant every taken: List<Choice> {
      if @has_solution(puzzle, taken) {
        load
          <= range_list(0, index).sum(done => load_on_group(puzzle.games[done], taken[done], group))
      }
    }

    (has_home, has_away) = (group[game.home], group[game.away])
    load += if @picks[index] is some(pick) {
      load_on(pick, has_home, has_away)
    } else {
      least_load_on(puzzle.choices, has_home, has_away)
    }
  }

  prove every taken: List<Choice> {
    if @has_solution(puzzle, taken) { load <= room }
  } by {
    if @has_solution(puzzle, taken) { group_has_room(puzzle, taken, group) }
  }

  load > room
}

pub fn load_on(choice: Choice, has_home: Bool, has_away: Bool) -> Int {
  (if has_home { choice.home } else { 0 }) + (if has_away { choice.away } else { 0 })
}

pub fn least_load_on(choices: [Choice], has_home: Bool, has_away: Bool) -> Int {
  claim every choice in choices { result <= load_on(choice, has_home, has_away) }

  var least = load_on(choices[0], has_home, has_away)
  for choice in choices { least = min(least, load_on(choice, has_home, has_away)) }

  least
}
