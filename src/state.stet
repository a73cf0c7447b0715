// The data that all connections share. A change is on disk before anyone can see it.
import server/saved_state
import server/store
import ./board { Board }
import ./finding { Finding }
import ./league { League }
import ./points { Outcome }
import ./rejection { Rejection }
import ./season { Season }

// A server holds one league, so a table has at most one row, with this key.
const only_row = 0

// The board at one moment. `edition` goes up when the league is replaced, and `revision` goes up at
// every change.
pub data Snapshot { board: Frozen<Board>, edition: Int, revision: Int }

pub type State {
  seasons: store.Table<Int, Season> = store.Table(max_rows: 1),
  // The answers aren't saved, since they can be worked out again. They're in the store so that a
  // score and its effect on them are one change.
  snapshots: store.Table<Int, Snapshot, store.Unsaved> = store.Table(max_rows: 1),
}

pub State is store.Tables

pub State is saved_state.Stored {
  fn rules(_before: State, after: State, edit tx: saved_state.Tx) {
    is_current = after.latest()?.board.season == after.seasons.get(only_row)
    tx.guard_rule("the answers are for the season that's saved", is_current)
  }
}

pub const database = saved_state.Database<State>.new()

pub fn State.latest(self) -> Snapshot? { @snapshots.get(only_row) }

pub fn State.snapshot(self) -> Snapshot { @latest() else fail Rejection.no_league }

// Asks every question again, after a restart.
pub fn State.restore_board(edit self) {
  if @seasons.get(only_row) is some(season) { @publish(Board(season), edition: 1) }
}

// Replaces the league, if there was one.
pub fn State.set_league(edit self, league: League) {
  proved require league.has_distinct_names()

  season = Season(league)
  @seasons.put(only_row, season)
  @publish(Board(season), edition: (@latest()?.edition else 0) + 1)
}

pub fn State.record_final(edit self, name: Str, outcome: Outcome) {
  Snapshot { board, edition, .. } = @snapshot()
  game = board.season.league.find_game(name) else fail Rejection.unknown_game
  next = board.after_final(game, outcome) else return
  @seasons.put(only_row, next.season)
  @publish(next, edition)
}

pub fn State.record_finding(edit self, finding: Finding) {
  Snapshot { board, edition, .. } = @latest() else panic("a search needs a league")
  if board.after_search(finding) is some(next) { @publish(next, edition) }
}

fn State.publish(edit self, take board: Board, edition: Int) {
  revision = (@latest()?.revision else 0) + 1
  @snapshots.put(only_row, Snapshot { board: Frozen.of(board), edition, revision })
}

// Returns a watch that's due once the board has changed since this revision.
pub fn watch_after(revision: Int?) -> saved_state.Watch {
  database.watch(state => state.latest()?.revision != revision) catch e {
    panic("a table in memory can always be read: {e}")
  }
}
