// These tests break each rule on purpose. No request does, so nothing else would notice if one were
// weakened.
import ./fixtures

// The town's league, with a score for g1.
fn sample() -> State {
  var state = State {}
  state.set_league(fixtures.town().league)
  state.record_final("g1", :home)
  state
}

fn is_allowed(change: fn(edit State) fails Rejection) -> Bool {
  before = sample()
  var after = copy before, tx = saved_state.fake_tx("", Moment.epoch())
  change(edit after)
  saved_state.run_rules(before, after, edit tx)
  tx.broken_rule is none
}

// Saves a season and its board, without saying that the league was replaced.
fn State.overwrite(edit self, season: Season) {
  @seasons.put(only_row, season)
  @publish(Board(season), @edition())
}

test "a score can't be lost or changed, unless the league is replaced" {
  var changed = fixtures.town()
  _ = changed.record(0, :away)
  expect not is_allowed(state => state.overwrite(each(fixtures.town(), changed)))
  expect not is_allowed(state => {
    _ = state.seasons.remove(only_row)
    _ = state.snapshots.remove(only_row)
  })

  expect is_allowed(state => state.record_final("g2", :away))
  expect is_allowed(state => state.set_league(fixtures.town().league))
}

test "a score can't be saved without its board, nor a board without its score" {
  board = sample().snapshot().board.after_final(1, :away) else panic("the score is new")
  expect not is_allowed(state => state.seasons.put(only_row, board.season))
  expect not is_allowed(state => state.publish(board, state.edition()))
  expect is_allowed(state => state.overwrite(board.season))
}
