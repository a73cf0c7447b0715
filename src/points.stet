// Points, and a league's system for awarding them. Points are whole hundredths, so that a half
// point is counted as exactly as any other.

type Written = Decimal(2)

pub type Points = Int where -100_000_000 <= it <= 100_000_000  // what a team starts with
pub type Award = Int where -100_000 <= it <= 100_000           // what a team gets from one game

// Reads a number such as "2" or "0.5", and returns it in hundredths.
pub fn read_hundredths(word: Str) -> Int? { (try Written.read(word)).units }

pub fn text(hundredths: Int) -> Text { Written.units(hundredths).text().without_trailing_zeros() }

pub data Scoring {
  win: Award,
  loss: Award,
  overtime_win: Award,
  overtime_loss: Award,
  tie: Award?,  // This is none if every game has a winner.
} where is_in_order(loss, overtime_loss, overtime_win, win, tie)

// No result is worth more than a win in regulation, or less than a loss in it.
pub fn is_in_order(
  loss: Award,
  overtime_loss: Award,
  overtime_win: Award,
  win: Award,
  tie: Award?,
) -> Bool {
  loss <= overtime_loss <= overtime_win <= win and loss <= (tie else loss) <= win
}

// What the two teams get from a game.
pub data Awards { home: Award, away: Award }

// How a game ends. A case names the winner, and "ot" is overtime or a shootout.
pub type Outcome = home | away | home_ot | away_ot | tie

pub fn Scoring.allows(self, outcome: Outcome) -> Bool { outcome is not :tie or @tie is not none }

// Only ask about an outcome that the league allows.
pub fn Scoring.awards(self, outcome: Outcome) -> Awards {
  claim @loss <= result.home <= @win and @loss <= result.away <= @win

  match outcome {
    :home => Awards { home: @win, away: @loss }
    :away => Awards { home: @loss, away: @win }
    :home_ot => Awards { home: @overtime_win, away: @overtime_loss }
    :away_ot => Awards { home: @overtime_loss, away: @overtime_win }
    :tie => Awards { home: @tie else @loss, away: @tie else @loss }
  }
}

pub fn outcome_of(home_goals: Int, away_goals: Int, is_overtime: Bool) -> Outcome {
  if home_goals == away_goals { return :tie }
  match (home_goals > away_goals, is_overtime) {
    (true, false) => :home
    (true, true) => :home_ot
    (false, false) => :away
    (false, true) => :away_ot
  }
}
