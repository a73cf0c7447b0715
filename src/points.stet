// Points, and a league's system for awarding them. Points are whole hundredths, so that a half
// point is counted as exactly as any other.

type Written = Decimal(2)

pub type Points = Int where -100_000_000 <= it <= 100_000_000  // what a team starts with
pub type Award = Int where -100_000 <= it <= 100_000           // what a team gets from one game

// Reads a number such as "2" or "0.5", and returns it in hundredths.
pub fn read_hundredths(word: Str) -> Int? { (try Written.read(word)).units }

pub fn text(hundredths: Int) -> Text { Written.units(hundredths).text().without_trailing_zeros() }

pub data Scoring {
  win: Award,
  loss: Award,
  overtime_win: Award,
  overtime_loss: Award,
  tie: Award?,  // This is none if every game has a winner.
} where is_in_order(loss, overtime_loss, overtime_win, win, tie)

// No result is worth more than a win in regulation, or less than a loss in it.
pub fn is_in_order(
  loss: Award,
  overtime_loss: Award,
  overtime_win: Award,
  win: Award,
  tie: Award?,
) -> Bool {
  loss <= overtime_loss <= overtime_win <= win and loss <= (tie else loss) <= win
}
