// Signing in, and the tokens that the server starts with.
import json
import server/scenarios { checkpoint, close, send_sigterm, start, write_bytes }
import ./beaches { bring_hut_forward_by_jetty, survey_north }
import ./server { reconnect, send, with_server }

with scenarios

test "a wrong token, or any other first line, closes the connection" {
  with_server(() => {
    for line in ["CREW guess", "CREW the-long-token-of-ann", "OFFICER the-long-token-of-kim", ""] {
      reply = write_bytes("stranger", "{line}\nSURVEY north 2020-01-01 1\n", 1s)
      expect reply.bytes() == "ERR denied\n"
      expect reply.is_closed()
      close("stranger")
    }

    expect send("ann", "SURVEY north 2020-01-01 1") == "ERR denied"
    expect send("kim", "SURVEY north 2021-01-01 1") == "OK 1"
  })
}

test "no token reaches the log, whether it's right or wrong" {
  with_server(() => {
    since = checkpoint()
    expect send("stranger", "CREW the-long-token-of-ann") == "ERR denied"
    reconnect("ann")
    expect send("ann", "OFFICER the-long-token-of-ann") == "ERR unknown"
    expect not since.log_lines().any(line => line.contains("the-long-token"))
  })
}

test "a name's parcels go to whoever has its new token" {
  with_server(() => {
    expect send("ann", "REGISTER inn north 1") == "OK unsurveyed"
    send_sigterm()
    start(["OFFICER_TOKENS=ann:the-long-token-of-eve"])
    close("ann")
    expect send("ann", "OFFICER the-long-token-of-ann") == "ERR denied"
    expect send("eve", "OFFICER the-long-token-of-eve") == "OK ann"
    expect send("eve", "WITHDRAW inn") == "OK"
  })
}

test "a name can have two tokens, and each gets its warnings" {
  with_server(() => {
    bring_hut_forward_by_jetty()
    expect send("bob", "ACK 2029-12-31 hut") == "OK\nWARNING 2033-01-02 farm"
    send_sigterm()
    start([
      "OFFICER_TOKENS=ann:the-long-token-of-ann,bob:the-long-token-of-bob,bob:the-spare-token-of-bob",
    ])
    for kind in ["long", "spare"] {
      expect send(kind, "OFFICER the-{kind}-token-of-bob") == "OK bob"
      expect send(kind, "WATCH") == "OK\nWARNING 2033-01-02 farm"
      expect send(kind, "QUEUE") == "OK 1\n2033-01-02 farm"
    }
  })
}

// ## Tokens that couldn't be sent

test "a token with white space or over 1,000 bytes stops the start, and the data is left alone" {
  (variable, tokens, reason) = each<(Str, Text, Str)>(
    ("OFFICER_TOKENS", "ann:correct horse battery staple", "white space"),
    ("OFFICER_TOKENS", "ann:the-long-token-of-ann bob:the-long-token-of-bob", "white space"),
    ("OFFICER_TOKENS", `{"correct horse battery staple": "ann"}`, "white space"),
    ("OFFICER_TOKENS", "ann:{"a".repeat(1_001)}", "over 1,000 bytes"),
    ("CREW_TOKENS", "kim:correct horse battery staple", "white space"),
  )
  with_server(() => {
    survey_north()
    expect send("ann", "REGISTER inn north 99.7") == "OK 2027-03-31"
    send_sigterm()

    since = checkpoint()
    start(["{variable}={tokens}"])
    expect since.exit_codes() == [2] and since.output() == ""
    expect since.log_lines() is [line] and line.contains(variable) and line.contains(reason)
    for part in ["horse", "the-long-token", "aaaa"] { expect not since.was_logged(part) }

    longest = "a".repeat(1_000)
    start(["CREW_TOKENS=kim:the-long-token-of-kim", "OFFICER_TOKENS=ann:{longest}"])
    expect send("desk", "OFFICER {longest}") == "OK ann"
    expect send("desk", "QUEUE") == "OK 1\n2027-03-31 inn"
  })
}

table Piece      | text: Str  | is_white_space: Bool | needs_json: Bool {
  space          | " "        | true                 | false
  tab            | "\t"       | true                 | false
  newline        | "\n"       | true                 | false
  no_break_space | "\u{a0}"   | true                 | false
  wide_space     | "\u{3000}" | true                 | false
  letter         | "x"        | false                | false
  accented       | "é"        | false                | false
  colon          | ":"        | false                | false
  backslash      | "\\"       | false                | false
  slash          | "/"        | false                | false
  open_brace     | "\{"       | false                | false
  close_brace    | "}"        | false                | false
  comma          | ","        | false                | true
  quote          | "\""       | false                | true
  quoted_comma   | "\",\""    | false                | true
}

type Pieces = List<Piece> where it.size <= 3
type TokenSize = Int where 999 <= it <= 1_002

test "the server starts just if every token can be sent, and then each signs its owner in" (
  pieces: Pieces,
  padded_size: TokenSize?,
  is_crew: Bool,
  is_json: Bool,
  is_first: Bool,
) {
  var token = "secret-{pieces.map(piece => piece.text).join("")}-of-cyril"
  if padded_size is some(size) { token.add("x".repeat(size - token.size)) }
  var entries: List<(Text, Text)> = [("cy ril", token), ("di", "the-long-secret-of-di")]
  if not is_first { entries.reverse() }
  tokens = if is_json or pieces.any(piece => piece.needs_json) {
    json.pretty(json.encode(Map.of(entries, ((name, secret)) => (secret, name))))
  } else {
    entries.map(((name, secret)) => "{name}:{secret}").join(",")
  }

  role = if is_crew { "CREW" } else { "OFFICER" }
  with_server(() => {
    send_sigterm()
    since = checkpoint()
    start(["{role}_TOKENS={tokens}"])
    if token.size <= 1_000 and not pieces.any(piece => piece.is_white_space) {
      for (name, secret) in entries { expect send(name, "{role} {secret}") == "OK {name}" }
    } else {
      expect since.exit_codes() == [2] and since.was_logged("{role}_TOKENS")
    }

    expect not since.was_logged("secret")
  })
}
