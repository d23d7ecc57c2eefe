// Who is calling. A connection's first line is `CREW token` or `OFFICER token`.
import net
import server/auth_throttle
import server/config
import ./refusal { Refusal }

pub type Role = crew | officer
pub type Caller { pub readonly role: Role, pub readonly name: Text }

pub fn Caller.check_is(self, role: Role) {
  if @role != role { fail Refusal.denied }
}

pub fn Caller.officer_name(self) -> Text {
  @check_is(:officer)
  @name
}

pub type Roster { crews: config.Tokens, officers: config.Tokens }

pub fn Roster.from_env() -> Roster {
  Roster {
    crews: config.tokens_from_env("CREW_TOKENS"),
    officers: config.tokens_from_env("OFFICER_TOKENS"),
  }
}

pub fn Roster.has_officer(self, name: Str) -> Bool { @officers.has(name) }

pub fn Roster.identify(self, socket: net.Conn, line: [u8]) -> Caller {
  text = line.utf8() else fail Refusal.denied
  match text.words().list() {
    ["CREW", token] => Caller { role: :crew, name: owner_of(socket, token, @crews) }
    ["OFFICER", token] => Caller { role: :officer, name: owner_of(socket, token, @officers) }
    else => fail Refusal.denied
  }
}

fn owner_of(socket: net.Conn, token: Str, tokens: config.Tokens) -> Text {
  match auth_throttle.verify_token_text(socket, token, tokens) {
    :valid(name) => name
    :invalid => fail Refusal.denied
    :try_later => fail Refusal.busy
  }
}
