// Why a request was rejected. A case's name is its word in the protocol, and failure.stet has the
// reply.
pub type Rejection =
  | unknown_command
  | bad_request  // The words don't have the command's form.
  | denied       // The token is wrong, or the command needs one and none was given.
  | try_later    // There have been too many wrong tokens.
  | bad_name
  | bad_points   // Points or wins are malformed, or could go out of range.
  | bad_scoring  // Some result is worth more than a better one.
  | bad_spots    // There are no playoff spots, or more spots than teams.
  | duplicate    // A setting, a tiebreak, a team, a pair or a game is given twice.
  | unknown_team
  | same_team  // A team would play itself, or has met itself.
  | too_many_teams
  | too_many_games
  | no_league  // No league has been supplied yet.
  | unknown_game
  | no_ties        // The score is level, and the league's games can't end that way.
  | already_final  // The game has a different outcome already.
  | not_final      // The game has no score to take back.
  | other_score    // The game's score isn't the one that was to be taken back.
  | full           // As many connections have open calls as may.
