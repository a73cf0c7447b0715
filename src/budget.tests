import ./fixtures
import ./season { Season }

// Teams a and b are each a win short of passing us, and play each other.
fn chase() -> Season {
  lines = "TEAM us 11\nTEAM a 10\nTEAM b 10\nGAME g1 a b"
  fixtures.season_of("spots=1 win=2 tiebreak=wins", lines)
}

fn staying_behind(rival: Size) -> Budget {
  limit = Limit { rival, stat: :points, among: [], bound: -1, is_above: false }
  Budget(chase().league, chase().finals, 0, limit)
}

test "a budget counts whole wins, from the home win" {
  expect staying_behind(1) == Budget { games: [[0, -1, 0, -1, -1]], room: -1 }
  expect staying_behind(2) == Budget { games: [[0, 1, 0, 1, 0]], room: 0 }
}

test "budgets that can each be kept may be overloaded together, or after a pick" {
  (league, budgets) = (chase().league, [staying_behind(1), staying_behind(2)])
  expect not are_overloaded(league, [none], budgets, each([0, 0], [1, 0], [0, 1]))
  expect are_overloaded(league, [none], budgets, [1, 1])
  expect are_overloaded(league, [:home], budgets, [1, 0])
}
