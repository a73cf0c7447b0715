// What the league supplies: its points system, its standings and the games that remain.
import ./points { Points, Scoring }

pub const max_teams = 64
pub const max_games = 4_000

pub type Name = Text where is_name(it)

fn is_name(text: Str) -> Bool {
  1 <= text.size <= 32 and text.bytes.all(c => c is 'a'..='z' | 'A'..='Z' | '0'..='9' | '-' | '_')
}

pub data Team { name: Name, points: Points }

// `home` and `away` are positions in the league's list of teams.
pub data Game { name: Name, home: Size, away: Size } where home != away

pub data League {
  scoring: Scoring,
  spots: Size,  // how many teams make the playoffs
  teams: List<Team>,
  games: List<Game>,
}
  where 1 <= spots <= teams.size <= max_teams,
    games.size <= max_games,
    every game in games { game.home < teams.size and game.away < teams.size }
