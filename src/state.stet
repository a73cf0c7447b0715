// The data that all connections share. A change is on disk before anyone can see it.
import server/saved_state
import server/store
import ./board { Board }
import ./finding { Finding }
import ./points { Outcome }
import ./rejection { Rejection }
import ./season { Season }
import ./sheet { Sheet, Stale }

// A server holds one league, so a table has at most one row, with this key.
const only_row = 0

// The board at one moment. `edition` goes up when the league is replaced, and `revision` goes up at
// every change. `undone` is the game whose score this revision took back, if it did that.
pub data Snapshot { board: Frozen<Board>, edition: Int, revision: Int, undone: Size? = none }

pub type State {
  seasons: store.Table<Int, Season> = store.Table(max_rows: 1),
  // Tells these standings from any that came before, so that an old sheet can be refused.
  pub readonly version: Int = 0,
  // The answers aren't saved, since they can be worked out again. They're in the store so that a
  // score and its effect on them are one change.
  snapshots: store.Table<Int, Snapshot, store.Unsaved> = store.Table(max_rows: 1),
}

pub State is store.Tables

pub State is saved_state.Stored {
  fn rules(before: State, after: State, edit tx: saved_state.Tx) {
    is_current = after.latest()?.board.season == after.seasons.get(only_row)
    tx.guard_rule("the answers are for the season that's saved", is_current)

    undone = if after.revision() > before.revision() { after.latest()?.undone } else { none }
    keeps_scores = after.edition() > before.edition()
      or after.seasons.all_old_rows(
        before.seasons,
        earlier => after.seasons.get(only_row) is some(season)
          and if undone is some(game) {
            season.lacks_only(earlier, game)
          } else {
            season.follows(earlier)
          },
      )
    tx.guard_rule("a score is kept until it's taken back or the league is replaced", keeps_scores)

    has_changed = after.edition() > before.edition()
      or after.seasons.get(only_row) != before.seasons.get(only_row)
    is_versioned = if has_changed {
      after.version > before.version
    } else {
      after.version == before.version
    }

    tx.guard_rule("the version goes up just when the standings change", is_versioned)

    // **Every change.** No change can break those rules, reuse an edition, or alter the board
    // without waking whoever is watching it.
    if not tx.skips_proof {
      proved require if before.is_valid() {
        after.is_valid() and is_current and keeps_scores and is_versioned
      }

      proved require if before.shown() is some(earlier) {
        after.shown() is some(now)
          and now.edition >= earlier.edition
          and (now.revision > earlier.revision or identical(now, earlier))
      }
    }
  }
}

pub const database = saved_state.Database<State>.new()

pub spec fn State.saved_season(self) -> Season? { @seasons.row(only_row) }

// What clients see, which claims use in place of `latest`.
pub spec fn State.shown(self) -> Snapshot? { @snapshots.row(only_row) }

// There's no board when the server starts, until `restore_board` has made it.
pub spec fn State.is_valid(self) -> Bool {
  (if @shown() is some(snapshot) { @saved_season() == snapshot.board.season })
    and (if @saved_season() is some(season) { season.league.has_distinct_names() })
    and every key: Int { key == only_row or @seasons.row(key) is none }
}

pub proof fn a_new_state_is_valid() { claim State {}.is_valid() }

pub fn State.latest(self) -> Snapshot? { @snapshots.get(only_row) }

pub fn State.snapshot(self) -> Snapshot { @latest() else fail Rejection.no_league }

pub fn State.edition(self) -> Int { @latest()?.edition else 0 }

pub fn State.revision(self) -> Int { @latest()?.revision else 0 }

// Asks every question again, after a restart.
pub fn State.restore_board(edit self) {
  claim identical(@seasons, old @seasons)
  claim if @saved_season() is some(season) { @shown()?.board.season == season }

  if @seasons.get(only_row) is some(season) { @publish(Board(season), @edition()) }
}

// Replaces the league, if there was one.
pub fn State.set_league(edit self, sheet: Sheet, time: Moment) fails Stale {
  proved require sheet.league.has_distinct_names()

  // **Replacing.** A sheet is accepted just if it has the current version, or there's no league.
  claim succeeds
    == (old @saved_season() is none
      or (sheet.version is some(given) and given.parse_digits(10) == old @version))
  claim if fails { identical(self, old self) }
  claim if succeeds {
    @saved_season() is some(season)
      and season.league == sheet.league
      and every final in season.finals { final is none }
  }

  claim if succeeds {
    @shown() is some(now) and now.edition > (old @shown()?.edition else 0)
  }

  if @is_stale(sheet) { fail Stale {} }
  season = Season(sheet.league)
  @save(season, time)
  @publish(Board(season), @edition() + 1)
}

fn State.is_stale(self, sheet: Sheet) -> Bool {
  @seasons.has(only_row) and sheet.version?.parse_digits(10) != @version
}

pub fn State.record_final(edit self, name: Str, outcome: Outcome, time: Moment) fails Rejection {
  // **Saving a score.** A score is accepted just if the league has that game and allows that
  // outcome, and the game has no other. It's then saved for that game, and nothing else is.
  claim succeeds == (old @shown() is some(earlier) and accepts(earlier.board.season, name, outcome))
  claim if succeeds and old @is_valid() {
    old @saved_season() is some(earlier)
      and earlier.league.find_game(name) is some(game)
      and @saved_season() is some(season)
      and season.league == earlier.league
      and season.finals == earlier.finals.with_item_at(game, outcome)
  }

  claim if fails { identical(self, old self) }

  // The board keeps its edition and its unspoiled answers, so calls aren't told again.
  claim if old @shown() is some(earlier) {
    @shown() is some(now)
      and now.edition == earlier.edition
      and (identical(now, earlier) or now.board.keeps_answers_of(earlier.board))
  }

  Snapshot { board, edition, .. } = @snapshot()
  game = board.season.league.find_game(name) else fail Rejection.unknown_game
  next = board.after_final(game, outcome) else return
  @save(next.season, time)
  @publish(next, edition)
}

pub spec fn accepts(season: Season, name: Str, outcome: Outcome) -> Bool {
  game = season.league.find_game(name) else return false
  season.league.scoring.allows(outcome) and (season.finals[game] else outcome) == outcome
}

pub fn State.undo_final(edit self, name: Str, outcome: Outcome, time: Moment) fails Rejection {
  // **Taking a score back.** That's done just if the league has that game, with that outcome. The
  // saved season then has no score for it, and is otherwise the same.
  claim succeeds
    == (old @shown() is some(earlier)
      and earlier.board.season.league.find_game(name) is some(game)
      and earlier.board.season.finals[game] == outcome)
  claim if succeeds and old @is_valid() {
    old @saved_season() is some(earlier)
      and earlier.league.find_game(name) is some(game)
      and @saved_season() is some(season)
      and season.lacks_only_spec(earlier, game)
  }

  claim if fails { identical(self, old self) }

  // The board keeps its edition, and the answers that didn't rest on the score.
  claim if succeeds {
    old @shown() is some(earlier)
      and earlier.board.season.league.find_game(name) is some(game)
      and @shown() is some(now)
      and now.edition == earlier.edition
      and now.board.keeps_answers_without(earlier.board, game)
  }

  Snapshot { board, edition, .. } = @snapshot()
  game = board.season.league.find_game(name) else fail Rejection.unknown_game
  next = board.after_undo(game, outcome)
  @save(next.season, time)
  @publish(next, edition, undone: game)
}

pub fn State.record_finding(edit self, finding: Finding) {
  // **Saving a finding.** It goes on the board if the board takes it, and never touches the season.
  claim identical(@seasons, old @seasons)
  claim old @shown() is some(earlier)
    and @shown() is some(now)
    and now.edition == earlier.edition
    and now.board == (earlier.board.after_search(finding) else earlier.board)

  Snapshot { board, edition, .. } = @latest() else panic("a search needs a league")
  if board.after_search(finding) is some(next) { @publish(next, edition) }
}

// The version keeps up with the clock. If it only counted, a new server or a restored backup would
// give out the same numbers as the sheets that officials still hold, for other standings.
fn State.save(edit self, season: Season, time: Moment) {
  @seasons.put(only_row, season)
  @version = max(@version + 1, time.ms())
}

fn State.publish(edit self, take board: Board, edition: Int, undone: Size? = none) {
  revision = @revision() + 1
  @snapshots.put(only_row, Snapshot { board: Frozen.of(board), edition, revision, undone })
}

// Returns a watch that's due once the board has changed since this revision.
pub fn watch_after(revision: Int?) -> saved_state.Watch {
  database.watch(state => state.latest()?.revision != revision) catch e {
    panic("a table in memory can always be read: {e}")
  }
}
