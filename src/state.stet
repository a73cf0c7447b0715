// The data that all connections share. A change is on disk before anyone can see it.
import server/saved_state
import server/store
import ./board { Board }
import ./league { League }
import ./points { Outcome }
import ./rejection { Rejection }
import ./season { Season }

// A server holds one league, so a table has at most one row, with this key.
const only_row = 0

pub type State {
  seasons: store.Table<Int, Season> = store.Table(max_rows: 1),
  // The answers aren't saved, since they can be worked out again. They're in the store so that a
  // score and its effect on them are one change.
  boards: store.Table<Int, Board, store.Unsaved> = store.Table(max_rows: 1),
}

pub State is store.Tables

pub State is saved_state.Stored {
  fn rules(_before: State, after: State, edit tx: saved_state.Tx) {
    is_current = after.boards.get(only_row)?.season == after.seasons.get(only_row)
    tx.guard_rule("the answers are for the season that's saved", is_current)
  }
}

pub const database = saved_state.Database<State>.new()

pub fn State.board(self) -> Board { @boards.get(only_row) else fail Rejection.no_league }

// Asks every question again, after a restart.
pub fn State.restore_board(edit self) {
  if @seasons.get(only_row) is some(season) { @boards.put(only_row, Board(season)) }
}

// Replaces the league, if there was one.
pub fn State.set_league(edit self, league: League) { @save(Board(Season(league))) }

pub fn State.record_final(edit self, name: Str, outcome: Outcome) {
  board = @board()
  game =
    board.season.league.games.find_where(game => game.name == name) else fail Rejection.unknown_game
  if board.after_final(game, outcome) is some(next) { @save(next) }
}

fn State.save(edit self, take board: Board) {
  @seasons.put(only_row, board.season)
  @boards.put(only_row, board)
}
