test read_hundredths {
  "2"     => 200
  "0.5"   => 50
  "-1.25" => -125
  "0.125" => none
  "two"   => none
  ""      => none
}

test text {
  2000 => "20"
  50   => "0.5"
  0    => "0"
  -125 => "-1.25"
}

test "points read back as they were written" (points: Points) {
  expect read_hundredths(text(points)) == points
}

test outcome_of {
  3, 2, false => :home
  3, 2, true  => :home_ot
  0, 1, false => :away
  0, 1, true  => :away_ot
  2, 2, false => :tie
  2, 2, true  => :tie
}

test "each side gets the award for its own result" {
  scoring = Scoring { win: 5, overtime_win: 4, tie: 3, overtime_loss: 2, loss: 1 }
  expect Outcome.all.map(outcome => scoring.awards(outcome).home) == [5, 1, 4, 2, 3]
  expect Outcome.all.map(outcome => scoring.awards(outcome).away) == [1, 5, 2, 4, 3]
}
