// What the league supplies: its points system and tiebreaks, its standings and the games that
// remain.
import ./points { Awards, Points, Scoring }

pub const max_teams = 64
pub const max_games = 4_000

pub type Name = Text where is_name(it)

fn is_name(text: Str) -> Bool {
  1 <= text.size <= 32 and text.bytes.all(c => c is 'a'..='z' | 'A'..='Z' | '0'..='9' | '-' | '_')
}

// What teams are ranked by. More is better.
pub type Stat = points | head_to_head | regulation_wins | wins
pub type Tiebreak = Stat where it is not :points

pub type Count = Int where 0 <= it <= 1_000_000

pub data Team { name: Name, points: Points, wins: Count = 0, regulation_wins: Count = 0 }
  where regulation_wins <= wins

// The points that two teams have taken from each other, which are already in their totals.
pub data Meeting { first: Size, second: Size, to_first: Points, to_second: Points }
  where first != second

// `home` and `away` are positions in the league's list of teams.
pub data Game { name: Name, home: Size, away: Size } where home != away

pub data League {
  scoring: Scoring,
  spots: Size,  // how many teams make the playoffs
  teams: List<Team>,
  games: List<Game>,
  tiebreaks: List<Tiebreak> = [],
  meetings: List<Meeting> = [],
}
  where 1 <= spots <= teams.size <= max_teams,
    games.size <= max_games,
    every game in games { game.home < teams.size and game.away < teams.size },
    every meeting in meetings { meeting.first < teams.size and meeting.second < teams.size }

// Clients know teams and games by their names, and a game that was listed twice would count twice.
pub spec fn League.has_distinct_names(self) -> Bool {
  @teams.all_distinct(team => team.name) and @games.all_distinct(game => game.name)
}

// A pair that was listed twice would have its points counted twice.
pub spec fn League.has_distinct_pairs(self) -> Bool {
  @meetings.all_distinct(meeting => meeting.pair())
}

// The two teams, in the league's order.
pub fn Meeting.pair(self) -> (Size, Size) { (min(@first, @second), max(@first, @second)) }

pub fn League.find_team(self, name: Str) -> Size? {
  claim if result is some(at) {
    at < @teams.size and @teams[at].name == name
  } else {
    every team in @teams { team.name != name }
  }

  @teams.find_where(team => team.name == name)
}

pub fn League.find_game(self, name: Str) -> Size? {
  claim if result is some(at) {
    at < @games.size and @games[at].name == name
  } else {
    every game in @games { game.name != name }
  }

  @games.find_where(game => game.name == name)
}

pub spec fn Game.share(self, team: Int, awards: Awards) -> Int {
  if team == @home { awards.home } else if team == @away { awards.away } else { 0 }
}

// A team's points, given the awards from each game.
pub spec fn League.total(self, team: Int, awards: [Awards]) -> Int {
  if not 0 <= team < @teams.size or awards.size != @games.size { return 0 }
  @teams[team].points + range_list(0, @games.size).sum(at => @games[at].share(team, awards[at]))
}
