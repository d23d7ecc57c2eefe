// Who is calling. A connection's first line is `CREW token` or `OFFICER token`.
import json
import net
import settings
import server/auth_throttle
import server/config
import ./refusal { Refusal }

// With its role, a token has to fit in one of talk.stet's lines.
const max_token_size = 1_000

pub type Role = crew | officer
pub type Caller { pub readonly role: Role, pub readonly name: Text }

pub fn Caller.check_is(self, role: Role) {
  if @role != role { fail Refusal.denied }
}

pub fn Caller.officer_name(self) -> Text {
  @check_is(:officer)
  @name
}

pub type Roster { crews: config.Tokens, officers: config.Tokens }

pub fn Roster.from_env() -> Roster {
  Roster { crews: read_tokens("CREW_TOKENS"), officers: read_tokens("OFFICER_TOKENS") }
}

// The library accepts tokens that couldn't be sent as one word of a line, and keeps only their
// hashes. So they're checked here first.
fn read_tokens(variable: Literal) -> config.Tokens {
  if settings.secret(variable) is some(list) {
    tokens = tokens_in(list.expose())
      else fail config.invalid(variable, "its JSON has to map each token to one name")
    for token in tokens {
      if token.char_list().any(c => c.is_space()) {
        fail config.invalid(variable, "a token has white space in it")
      }

      if token.size > max_token_size {
        fail config.invalid(variable, "a token is over 1,000 bytes")
      }
    }
  }

  config.tokens_from_env(variable)
}

// A list is `name:token` pairs with commas between them, or a JSON object whose keys are tokens.
fn tokens_in(list: Str) -> List<Text>? {
  if list.trim().starts_with("\{") { return (try json.try_decode<Map<Text, Text>>(list)).keys() }
  list.split(',').filter_map(pair => pair.cut(':').1)
}

pub fn Roster.has_officer(self, name: Str) -> Bool { @officers.has(name) }

pub fn Roster.identify(self, socket: net.Conn, line: [u8]) -> Caller {
  text = line.utf8() else fail Refusal.denied
  match text.words().list() {
    ["CREW", token] => Caller { role: :crew, name: owner_of(socket, token, @crews) }
    ["OFFICER", token] => Caller { role: :officer, name: owner_of(socket, token, @officers) }
    else => fail Refusal.denied
  }
}

fn owner_of(socket: net.Conn, token: Str, tokens: config.Tokens) -> Text {
  match auth_throttle.verify_token_text(socket, token, tokens) {
    :valid(name) => name
    :invalid => fail Refusal.denied
    :try_later => fail Refusal.busy
  }
}
