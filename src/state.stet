// The data that all connections share. A change is on disk before anyone can see it.
import server/saved_state
import server/store
import ./league { League }

// A server holds one league, so a table has at most one row, with this key.
const only_row = 0

pub type State { leagues: store.Table<Int, League> = store.Table(max_rows: 1) }

pub State is store.Tables

pub State is saved_state.Stored {
  fn rules(_before: State, _after: State, edit _tx: saved_state.Tx) {}
}

pub const database = saved_state.Database<State>.new()

// Replaces the league, if there was one.
pub fn State.set_league(edit self, league: League) { @leagues.put(only_row, league) }
