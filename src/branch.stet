// A part of the search: the endings of a puzzle that are left after some assumptions.
import ./puzzle { Choice, Puzzle }

// Whether a team is assumed to stay within its room, or to go over.
pub type Fate = open | within | over

pub data Branch {
  fates: List<Fate>,     // for each team
  picks: List<Choice?>,  // for each game, the least that it's assumed to load its teams
}

pub fn Branch.whole(puzzle: Puzzle) -> Branch {
  Branch {
    fates: List.filled(puzzle.room.size, Fate.open),
    picks: List<Choice?>.filled(puzzle.games.size, none),
  }
}

pub fn Branch.with_fate(self, team: Size, fate: Fate) -> Branch {
  var fates = copy @fates
  fates[team] = fate
  Branch { fates, picks: @picks }
}

pub fn Branch.with_pick(self, game: Size, choice: Choice) -> Branch {
  var picks = copy @picks
  picks[game] = choice
  Branch { fates: @fates, picks }
}

// Returns true if the teams in a group all have to stay within their room, and their games have to
// put more load on them than they have room for between them.
pub fn Branch.is_overloaded(self, puzzle: Puzzle, group: [Bool]) -> Bool {
  var room = 0, load = 0
  for team, is_member in group {
    if not is_member { continue }
    if @fates[team] is not :within { return false }
    room += puzzle.room[team]
  }

  for index, game in puzzle.games {
    (has_home, has_away) = (group[game.home], group[game.away])
    load += if @picks[index] is some(pick) {
      load_on(pick, has_home, has_away)
    } else {
      least_load_on(puzzle.choices, has_home, has_away)
    }
  }

  load > room
}

fn load_on(choice: Choice, has_home: Bool, has_away: Bool) -> Int {
  (if has_home { choice.home } else { 0 }) + (if has_away { choice.away } else { 0 })
}

pub fn least_load_on(choices: [Choice], has_home: Bool, has_away: Bool) -> Int {
  var least = load_on(choices[0], has_home, has_away)
  for choice in choices { least = min(least, load_on(choice, has_home, has_away)) }

  least
}
