import random
import ./call_line
import ./finding { Finding }
import ./fixtures { after_finding, after_score }
import ./model
import ./stage { full_search }

fn lines(board: Board) -> List<Text> {
  List.filled_by(
    board.season.league.teams.size,
    team => call_line.write(board.season, team, of(board, team)),
  )
}

test "a team that can qualify is given a result for each game that's left" {
  board = after_score(Board(fixtures.town()), 1, :home)
  expect lines(board) == [
    "CALL bears clinched by=bounds through=g1:away,g3:away",
    "CALL otters alive through=g1:home,g3:away miss=g1:away,g3:away",
    "CALL hawks alive through=g1:away,g3:home miss=g1:home,g3:away",
    "CALL wolves eliminated by=bounds",
  ]
}

test "teams that finish level for the last spot are neither through nor eliminated" {
  expect lines(Board(fixtures.season_of("spots=2 win=2", "TEAM a 9\nTEAM b 5\nTEAM c 5"))) == [
    "CALL a clinched by=bounds through=",
    "CALL b tiebreak by=bounds level=",
    "CALL c tiebreak by=bounds level=",
  ]
}

test "teams that finish level inside the playoff spots have both clinched" {
  expect lines(Board(fixtures.season_of("spots=2 win=2", "TEAM a 5\nTEAM b 5\nTEAM c 4"))) == [
    "CALL a clinched by=bounds through=",
    "CALL b clinched by=bounds through=",
    "CALL c eliminated by=bounds",
  ]
}

test "a team that the bounds can't settle waits for a search" {
  expect lines(Board(fixtures.rivals_meet()))[2] == "CALL c searching"
}

// Answers each question that a verdict is waiting for.
fn settled(take board: Board, find: fn(Season, Question) -> Finding) -> Board {
  for team in 0..board.season.league.teams.size {
    while next_question(board, team) is some(question) {
      board = after_finding(board, find(board.season, question))
    }
  }

  board
}

test "a search that runs out of time leaves a team undecided, where one that ends eliminates it" {
  board = Board(fixtures.hidden_elimination())
  expect lines(settled(board, Finding.undecided))[0] == "CALL hawks undecided"
  expect lines(settled(board, full_search))[0] == "CALL hawks eliminated by=search"
}

test "a team that may have clinched is still shown how it can get through" {
  board = Board(fixtures.season_of("spots=2 win=2", "TEAM a 11\nTEAM b 10\nTEAM c 10\nGAME g1 b c"))
  expect lines(board)[0] == "CALL a searching through=g1:home"
  expect lines(settled(board, Finding.undecided))[0] == "CALL a undecided through=g1:home"
  expect lines(settled(board, full_search))[0] == "CALL a clinched by=search through=g1:home"
}

fn expect_right_verdicts(board: Board) {
  reachable = model.reachable(board.season)
  for team in 0..board.season.league.teams.size {
    verdict = of(board, team)
    if not reachable.has(Question { team, goal: :miss }) {
      expect verdict is :clinched(_, _)
    } else if reachable.has(Question { team, goal: :through }) {
      expect verdict is :alive(_, _)
    } else if reachable.has(Question { team, goal: :level }) {
      expect verdict is :tiebreak(_, _)
    } else {
      expect verdict is :eliminated(_)
    }
  }
}

test "all season long, every team gets the verdict that playing out every ending gives" (
  seed: Int,
  has_tiebreaks: Bool,
) {
  var board = Board(fixtures.close_race(seed, has_tiebreaks)), rng = random.new(seed)
  loop {
    board = settled(board, full_search)
    expect_right_verdicts(board)
    if not board.season.finals.has(none) { return }
    (game, outcome) = fixtures.next_score(board.season, edit rng)
    board = after_score(board, game, outcome)
  }
}

type Undos = List<Bool> where it.size <= 10

test "as scores come and go in any order, verdicts are right, and a team that's alive stays alive" (
  seed: Int,
  has_tiebreaks: Bool,
  undos: Undos,
) {
  var rng = random.new(seed)
  var board = settled(Board(fixtures.close_race(seed, has_tiebreaks)), full_search)
  for is_undo in undos {
    // The model plays out every ending, so no more games are left than a close race starts with.
    left = board.season.finals.count(final => final is none)
    if is_undo and left < 5 and fixtures.played_score(board.season, edit rng) is some(score) {
      undone = board.after_undo(score.0, score.1)
      for team in 0..board.season.league.teams.size {
        if of(board, team) is :alive(_, _) { expect of(undone, team) == of(board, team) }
      }

      board = undone
    } else if left > 0 {
      (game, outcome) = fixtures.next_score(board.season, edit rng)
      board = after_score(board, game, outcome)
    }

    board = settled(board, full_search)
    expect_right_verdicts(board)
  }
}

test "a line names every outcome as the protocol does, and leaves out the games that are played" {
  games = List.filled_by(6, i => "GAME g{i} a b").join("\n")
  var season = fixtures.season_of("spots=1 win=2 tie=1", "TEAM a 0\nTEAM b 0\n{games}")
  _ = season.record(0, :home)
  expect call_line.write(season, 0, :undecided([:home, :tie, :away_ot, :home_ot, :away, :home]))
    == "CALL a undecided through=g1:tie,g2:away_ot,g3:home_ot,g4:away,g5:home"
}
