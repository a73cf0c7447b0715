// Two teams with room for one win between them, and two games against each other.
fn crowded() -> Puzzle {
  Puzzle {
    room: [1, 0, 5],
    spare: 1,
    games: [Pairing { at: 0, home: 0, away: 1 }, Pairing { at: 1, home: 1, away: 0 }],
    choices: [
      Choice { outcome: :home, home: 1, away: 0 },
      Choice { outcome: :away, home: 0, away: 1 },
    ],
  }
}

test "a group is overloaded only if all of it is held within its room, and that's too little" {
  var branch = Branch.whole(crowded())
  expect not branch.is_overloaded(crowded(), [true, true, false])

  branch.fates = [:within, :within, :within]
  expect branch.is_overloaded(crowded(), [true, true, false])
  expect not branch.is_overloaded(crowded(), [true, true, true])
  expect not branch.is_overloaded(crowded(), [false, true, false])

  branch.picks[1] = crowded().choices[0]
  expect branch.is_overloaded(crowded(), [false, true, false])
}
