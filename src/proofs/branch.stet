// The counting arguments that let the search leave a branch.
part of branch

spec fn load_on_group(game: Pairing, choice: Choice, group: [Bool]) -> Int {
  require game.home < group.size, game.away < group.size

  load_on(choice, group[game.home], group[game.away])
}

// If each team in a group is within its room, then so is the group. The loads add up to the same
// whether they're counted by team or by game.
proof fn group_has_room(puzzle: Puzzle, taken: [Choice], group: [Bool]) {
  require taken.size == puzzle.games.size, group.size == puzzle.room.size
  require every team, is_member in group {
    if is_member { puzzle.load(taken, team) <= puzzle.room[team] }
  }

  claim range_list(0, taken.size)
      .sum(index => load_on_group(puzzle.games[index], taken[index], group))
    <= range_list(0, group.size).sum(team => if group[team] { puzzle.room[team] } else { 0 })

  prove every index, game in puzzle.games {
    load_on_group(game, taken[index], group)
      == range_list(0, group.size).sum(team => member_share(puzzle, taken, group, team, index))
  } by {
    shares_add_up(game, taken[index], group, group.size)
  }

  sum_by_rows_or_columns(
    range_list(0, group.size),
    range_list(0, taken.size),
    (team, index) => member_share(puzzle, taken, group, team, index),
    team => if group.get(team) == true { puzzle.load(taken, team) } else { 0 },
    index => range_list(0, group.size).sum(team => member_share(puzzle, taken, group, team, index)),
  )
}

spec fn member_share(puzzle: Puzzle, taken: [Choice], group: [Bool], team: Int, index: Int) -> Int {
  match (group.get(team), puzzle.games.get(index), taken.get(index)) {
    (some(true), some(game), some(choice)) => game.share(team, choice)
    else => 0
  }
}

proof fn shares_add_up(game: Pairing, choice: Choice, group: [Bool], teams: Int) {
  require game.home < group.size, game.away < group.size, 0 <= teams <= group.size
  claim range_list(0, teams).sum(team => if group[team] { game.share(team, choice) } else { 0 })
    == load_on(
      choice,
      game.home < teams and group[game.home],
      game.away < teams and group[game.away],
    )
}
