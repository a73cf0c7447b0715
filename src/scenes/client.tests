// What the scenes' clients do. Each connection has a name, and is opened when it's first used.
import server/scenarios { close, write_bytes }
import /src/points { Outcome }

pub const token = "a-token-for-the-tests"

// Opens a call for each of the town's teams.
pub const ask_all = "ASK bears\nASK otters\nASK hawks\nASK wolves"

// The end of a FINAL or an UNDO with this outcome.
pub table goals(outcome: Outcome) -> Str {
  :home    => "10 9"
  :away    => "0 3"
  :home_ot => "2 1 OT"
  :away_ot => "4 5 OT"
  :tie     => "2 2"
}

// Sends a request on the named connection, which stays open. Returns what arrives in reply.
pub fn send(connection: Str, request: Str) -> Text {
  write_bytes(connection, "{request}\n", 10s).bytes().utf8_lossy().trim_end()
}

// Returns what has been pushed to the named connection, or is pushed within a second.
pub fn receive(connection: Str) -> Text {
  write_bytes(connection, "", 1s).bytes().utf8_lossy().trim_end()
}

pub fn is_closed(connection: Str) -> Bool { write_bytes(connection, "", 1s).is_closed() }

// Sends the text as it is, with no line feed added. Expects a hang-up, and returns the reply that
// came before it, less its last line feed.
pub fn reply_before_hang_up(connection: Str, text: Str) -> Text {
  reply = write_bytes(connection, text, 1s)
  expect reply.is_closed()
  reply.bytes().utf8_lossy().strip_suffix("\n") else panic("the reply isn't a whole line")
}

// Opens a call, and returns the last thing that it's told once the searches are done.
pub fn final_word(connection: Str, team: Str) -> Text {
  told = send(connection, "ASK {team}") + "\n" + receive(connection)
  told.trim_end().lines().last() else panic("the call got no answer")
}

// What SHOW gives after its first line.
pub fn standings(connection: Str) -> Text {
  send(connection, "SHOW").cut('\n').1 else panic("there's no sheet")
}

// ## Officials

pub fn sign_in(connection: Str) { expect send(connection, "AUTH {token}") == "OK" }

// Connects, signs in, has the request accepted, and leaves.
pub fn send_as_new_official(request: Str) {
  expect send("official", "AUTH {token}\n{request}") == "OK\nOK"
  close("official")
}

// Reads the number that ends a sheet's first line.
pub fn version_of(shown: Str) -> Int {
  shown.cut('\n').0.cut_text(" version=").1?.parse_digits(10) else panic("the sheet has no version")
}

pub fn with_version(text: Str, version: Int) -> Text {
  (heading, rest) = text.cut('\n')
  "{heading} version={version}\n{rest else panic("the sheet has no END")}"
}

// Has a sheet accepted in place of the league, by putting SHOW's version on it.
pub fn replace_league(connection: Str, text: Str) {
  expect send(connection, with_version(text, version_of(send(connection, "SHOW")))) == "OK"
}

// Sends a sheet as another official, who's then hung up on. Returns the reply.
pub fn refusal_of(text: Str) -> Text {
  sign_in("refused")
  reply_before_hang_up("refused", "{text}\n")
}
