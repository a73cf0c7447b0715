// These tests break each rule on purpose. No request does, so nothing else would notice if one were
// weakened.
import ./fixtures { after_score }

const noon = Moment.from_ms(43_200_000)

fn town_sheet(version: Text? = none) -> Sheet { Sheet { league: fixtures.town().league, version } }

// The town's league, with a score for g1.
fn sample() -> State {
  var state = State {}
  state.set_league(town_sheet(), noon)
  state.record_final("g1", :home, noon)
  state
}

fn is_allowed(change: fn(edit State) fails Rejection | Stale) -> Bool {
  before = sample()
  var after = copy before, tx = saved_state.fake_tx("", Moment.epoch())
  change(edit after)
  saved_state.run_rules(before, after, edit tx)
  tx.broken_rule is none
}

// Saves a season and its board, without saying that the league was replaced.
fn State.overwrite(edit self, season: Season) {
  @save(season, noon)
  @publish(Board(season), @edition())
}

test "a score can't be lost or changed, unless the league is replaced" {
  var changed = fixtures.town()
  _ = changed.record(0, :away)
  expect not is_allowed(state => state.overwrite(each(fixtures.town(), changed)))
  expect not is_allowed(state => {
    _ = state.seasons.remove(only_row)
    _ = state.snapshots.remove(only_row)
    state.version += 1
  })

  expect is_allowed(state => state.record_final("g2", :away, noon))
  expect is_allowed(state => state.set_league(town_sheet("{state.version}"), noon))
}

test "a change that takes a score back may drop that one, and do nothing else to the season" {
  expect is_allowed(state => state.undo_final("g1", :home, noon))

  var changed = fixtures.town(), added = fixtures.town()
  _ = changed.record(0, :away)
  _ = added.record(1, :away)
  (season, game) =
    each((fixtures.town(), 1), (changed, 0), (added, 0), (fixtures.hidden_elimination(), 0))
  expect not is_allowed(state => {
    state.save(season, noon)
    state.publish(Board(season), state.edition(), undone: Size(game))
  })
}

test "a score can't be saved without its board, nor a board without its score" {
  board = after_score(sample().snapshot().board, 1, :away)
  expect not is_allowed(state => state.save(board.season, noon))
  expect not is_allowed(state => state.publish(board, state.edition()))
  expect is_allowed(state => state.overwrite(board.season))
}

test "the version has to go up with a score, an undo or a league, and may not move otherwise" {
  expect not is_allowed(state => {
    match each(0..3) {
      0 => state.record_final("g2", :away, noon)
      1 => state.undo_final("g1", :home, noon)
      else => state.set_league(town_sheet("{state.version}"), noon)
    }

    state.version = sample().version - each(0, 1)
  })

  expect not is_allowed(state => state.version += each(-1, 1))
}

test "the version goes up even if the clock stands still or is set back" {
  var state = sample()
  state.record_final("g2", :away, each(noon, Moment.epoch()))
  expect state.version > sample().version
}

test "a version is compared as a number, however many digits it has" {
  var state = sample()
  huge = town_sheet("9".repeat(40))
  expect state.set_league(huge, noon) fails Stale {}
  expect state.set_league(town_sheet("{"0".repeat(40)}{state.version}"), noon) succeeds

  var fresh = State {}
  expect fresh.set_league(huge, noon) succeeds
}

test "a league that was saved without a version is at 0, and still refuses any other" {
  var state = State {}
  state.seasons.put(only_row, fixtures.town())
  state.restore_board()
  expect state.set_league(town_sheet(), noon) fails Stale {}
  expect state.set_league(town_sheet("1"), noon) fails Stale {}
  expect state.set_league(town_sheet("0"), noon) succeeds
}
