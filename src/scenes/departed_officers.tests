// The lines that a start logs about officers who have parcels and no token.
import server/scenarios { checkpoint, close, power_loss, set_disk_fault, start }
import ./server { Stop, people, reconnect, send, sign_in, stop, with_server }

with scenarios

// Starts the server with these settings, and returns the lines that it logs about silent parcels.
fn silent_parcels_at_start(settings: [Text]) -> List<Text> {
  since = checkpoint()
  start(settings)
  since.log_lines().filter(line => line.contains("nobody is warned"))
}

fn silent_line(officer: Str, parcels: Int) -> Text {
  "warn: nobody is warned of these parcels officer=\"{officer}\" parcels={parcels}"
}

fn officer_tokens(names: [Text]) -> Text {
  pairs = names.map(name => "{name}:the-long-token-of-{name}")
  "OFFICER_TOKENS={if names.is_empty() { `{}` } else { pairs.join(",") }}"
}

test "a start names an officer who has left, until the name is put back" {
  with_server(() => {
    expect send("kim", "SURVEY flat 2000-01-01 100") == "OK 1"
    expect send("kim", "SURVEY flat 2026-01-01 100.001") == "OK 2"
    expect send("bob", "REGISTER barn flat 50") == "OK never"
    expect send("bob", "REGISTER pier flat 101") == "OK 2026-01-01"
    expect send("bob", "REGISTER shed nowhere 10") == "OK unsurveyed"

    expect silent_parcels_at_start([
      "OFFICER_TOKENS=ann:the-long-token-of-ann",
      "CREW_TOKENS=kim:the-long-token-of-kim,bob:the-long-token-of-bob",
    ]) == [silent_line("bob", 3)]
    reconnect("ann")
    expect send("ann", "WITHDRAW pier") == "ERR denied"

    expect silent_parcels_at_start([
      "OFFICER_TOKENS=ann:the-long-token-of-ann,bob:the-new-long-token-of-bob",
    ]) == []
    close("bob")
    expect send("bob", "OFFICER the-new-long-token-of-bob") == "OK bob"
    expect send("bob", "WATCH") == "OK\nWARNING 2026-01-01 pier"
  })
}

test "a start on a full disk still names an officer who has left" {
  with_server(() => {
    expect send("bob", "REGISTER shed nowhere 10") == "OK unsurveyed"
    power_loss()
    set_disk_fault(:full)
    expect silent_parcels_at_start([officer_tokens(["ann"])]) == [silent_line("bob", 1)]
    reconnect("ann")
  })
}

// These are in order of name. Capitals come first, and Bob isn't bob.
const staff: List<Text> = ["Bob", "ann", "bob", "cy"]

type Fate = unsurveyed | undetermined | due | acknowledged | withdrawn
type Holder = Int where 0 <= it < 4
type Holdings = List<(Holder, Fate)> where it.size <= 12

test "each start names every officer who has parcels and can't sign in, and no other" (
  holdings: Holdings,
  rosters: [[Bool; 4]; 2],
  how: Stop,
) {
  with_server(() => {
    expect send("kim", "SURVEY one 2026-01-01 100") == "OK 1"
    start([officer_tokens(staff)])
    for name in people { close(name) }
    for name in staff { sign_in(name) }
    for lot, (holder, fate) in holdings {
      place = match fate {
        :unsurveyed => "nowhere 100"
        :undetermined => "one 99"
        :due | :acknowledged | :withdrawn => "one 100"
      }

      expect send(staff[holder], "REGISTER lot-{lot} {place}").starts_with("OK")
      if fate is :acknowledged {
        expect send(staff[holder], "ACK 2026-01-01 lot-{lot}") == "OK"
      }

      if fate is :withdrawn { expect send(staff[holder], "WITHDRAW lot-{lot}") == "OK" }
    }

    for is_listed in rosters {
      var roster = List<Text>(), expected = List<Text>()
      for at, name in staff {
        count = holdings.count(((holder, fate)) => holder == at and fate != :withdrawn)
        if is_listed[at] { roster.push(name) }
        if count > 0 and not is_listed[at] { expected.push(silent_line(name, count)) }
      }

      stop(how)
      expect silent_parcels_at_start([officer_tokens(roster)]) == expected
    }
  })
}
