// The data that all connections share. A change is on disk before anyone can see it.
import server/saved_state
import server/store
import ./league { League }
import ./points { Outcome }
import ./rejection { Rejection }
import ./season { Season }

// A server holds one league, so a table has at most one row, with this key.
const only_row = 0

pub type State { seasons: store.Table<Int, Season> = store.Table(max_rows: 1) }

pub State is store.Tables

pub State is saved_state.Stored {
  fn rules(_before: State, _after: State, edit _tx: saved_state.Tx) {}
}

pub const database = saved_state.Database<State>.new()

// Replaces the league, if there was one.
pub fn State.set_league(edit self, league: League) { @seasons.put(only_row, Season(league)) }

pub fn State.season(self) -> Season { @seasons.get(only_row) else fail Rejection.no_league }

pub fn State.record_final(edit self, name: Str, outcome: Outcome) {
  var season = @season()
  game = season.league.games.find_where(game => game.name == name) else fail Rejection.unknown_game
  if season.record(game, outcome) { @seasons.put(only_row, season) }
}
