// Helpers for tests that play a match by typing lines, as a player does.
import ./crossing { Role }
import ./session { Session }
import ./temper_option { TemperOption }

// A match that's waiting for the player's first line.
pub fn opened(role: Role, seed: Int, length: Int, option: TemperOption? = none) -> Session {
  var session = Session.new(role, seed, length, option)
  _ = session.open()
  session
}

// Types each line, and returns the last reply.
pub fn play(edit session: Session, lines: [Str]) -> Text {
  var reply = ""
  for line in lines { reply = session.respond(line) }
  reply
}

// Types each line, and returns all of the replies.
pub fn replies_to(edit session: Session, lines: [Str]) -> Text {
  var printed = ""
  for line in lines { printed += session.respond(line) }
  printed
}

// Lines for a test to pick from at random.
pub table Line | text: Str {
  pulse        | "pulse"
  branch       | "branch"
  gaze         | "gaze"
  parrot       | "parrot"
  den          | "den"
  tree         | "tree"
  silent       | "silent"
  look         | "look"
  score        | "score"
  rules        | "rules"
  enter        | ""
  junk         | "xyzzy"
}
