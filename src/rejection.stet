// Why a request was rejected. The client gets "ERR" and the case's name.
pub type Rejection =
  | unknown_command
  | bad_request  // The words don't have the command's form.
  | bad_name
  | bad_points   // They're malformed, out of range, or have more than two decimal places.
  | bad_scoring  // Some result is worth more than a better one.
  | bad_spots    // There are no playoff spots, or more spots than teams.
  | duplicate    // A setting, a team or a game is given twice.
  | unknown_team
  | same_team  // A team would play itself.
  | too_many_teams
  | too_many_games
