// WATCH and ACK. notice.tests has the warnings that come early.
import tasks
import server/scenarios {
  checkpoint, day, move_clock, send_sigterm, set_disk_fault, start, write_bytes, write_bytes_until,
}
import ./beaches { register_three, survey_north }
import ./server {
  Stop, people, receive, reconnect, restart_after, send, send_during_one_sync, watch_as_ann,
  watch_for_warning, with_server,
}

with scenarios

test "a warning goes to its officer on its date and not before, and is logged" {
  with_server(() => {
    register_three()
    for name in ["ann", "bob"] { expect send(name, "WATCH") == "OK" }
    expect send("kim", "WATCH") == "ERR denied"
    expect send("ann", "ACK 2027-03-11 camp") == "ERR future"

    since = checkpoint()
    move_clock(day * 9)
    expect receive("ann") == ""
    move_clock(day)
    expect receive("ann") == "WARNING 2027-03-11 camp"
    expect receive("ann") == "" and receive("bob") == ""
    expect since.log_lines() == [`info: warning sent parcel="camp" date="2027-03-11" officer="ann"`]

    expect send("bob", "ACK 2027-03-11 camp") == "ERR denied"
    for _ in 0..2 { expect send("ann", "ACK 2027-03-11 camp") == "OK" }
    expect send("ann", "QUEUE") == "OK 2\n2027-03-21 farm\n2027-03-31 inn"
  })
}

test "an ACK is only told that it's early if nothing else is wrong with it" {
  with_server(() => {
    register_three()
    expect send("ann", "ACK 9999-01-01 nowhere") == "ERR missing"
    expect send("bob", "ACK 2027-03-11 camp") == "ERR denied"
    expect send("ann", "ACK 2027-03-12 camp") == "ERR stale"
    expect send("ann", "ACK 2027-03-11 camp") == "ERR future"

    // The log has that refused ACK, and running it again once it's due mustn't accept it.
    move_clock(day * 10)
    restart_after(:power_loss)
    expect send("ann", "WATCH") == "OK\nWARNING 2027-03-11 camp"
  })
}

test "an officer who was away gets the warnings in order, but none for a withdrawn parcel" {
  with_server(() => {
    register_three()
    move_clock(day * 40)
    expect send("ann", "WITHDRAW farm") == "OK"
    expect send("ann", "WATCH") == "OK\nWARNING 2027-03-11 camp"
    expect send("ann", "ACK 2027-03-11 camp") == "OK\nWARNING 2027-03-31 inn"
    expect send("ann", "WITHDRAW inn") == "OK"
    reconnect("ann")
    expect send("ann", "WATCH") == "OK"
  })
}

test "a second WATCH sends the warning on offer again" {
  with_server(() => {
    register_three()
    move_clock(day * 10)
    for _ in 0..2 { expect send("ann", "WATCH") == "OK\nWARNING 2027-03-11 camp" }
  })
}

test "a survey can bring a warning due, put it off, or raise it again" {
  with_server(() => {
    survey_north()
    expect send("ann", "REGISTER inn north 99.7") == "OK 2027-03-31"
    expect send("ann", "WATCH") == "OK"
    expect send("kim", "SURVEY north 2027-03-01 99") == "OK 2"
    expect receive("ann") == "WARNING 2027-03-01 inn"

    expect send("kim", "SURVEY north 2027-03-01 100") == "OK 2"
    expect send("ann", "ACK 2027-03-01 inn") == "ERR stale"
    expect send("kim", "SURVEY north 2027-03-01 99") == "OK 2"
    expect receive("ann") == "WARNING 2027-03-01 inn"
    expect send("ann", "ACK 2027-03-01 inn") == "OK"

    // This survey leaves the date as it was, and the next one moves it.
    expect send("kim", "SURVEY north 2027-03-01 98") == "OK 2"
    expect receive("ann") == ""
    move_clock(day)
    expect send("kim", "SURVEY north 2027-03-02 98") == "OK 3"
    expect receive("ann") == "WARNING 2027-03-02 inn"
  })
}

test "a date that turns up late goes ahead of every warning that's waiting" {
  with_server(() => {
    register_three()
    move_clock(day * 40)
    expect send("ann", "WATCH") == "OK\nWARNING 2027-03-11 camp"
    expect send("ann", "ACK 2027-03-11 camp") == "OK\nWARNING 2027-03-21 farm"
    expect send("ann", "REGISTER pier north 100") == "OK 2027-03-01\nWARNING 2027-03-01 pier"
    expect send("ann", "ACK 2027-03-01 pier") == "OK\nWARNING 2027-03-21 farm"
  })
}

test "a warning that's still owed isn't lost when the clock is set back" {
  with_server(() => {
    register_three()
    move_clock(day * 10)
    expect send("ann", "WATCH") == "OK\nWARNING 2027-03-11 camp"
    move_clock(-day)
    expect send("ann", "ACK 2027-03-11 camp") == "ERR future"
    move_clock(day)
    expect receive("ann") == "WARNING 2027-03-11 camp"
  })
}

// ## Races

test "when a survey races a withdrawal, no warning follows the withdrawal's reply" {
  with_server(() => {
    register_three()
    expect send("ann", "WATCH") == "OK"
    (_, heard) = simulate(
      only: [],
      () => tasks.all(
        () => send("kim", "SURVEY north 2027-03-01 99.85"),
        () => [send("ann", "WITHDRAW camp"), receive("ann")].filter(text => text != "").join("\n"),
      ),
    )
    expect heard is "OK" | "WARNING 2027-03-01 camp\nOK"
  })
}

test "a watcher hears of a survey that races its WATCH" {
  with_server(() => {
    register_three()
    (_, heard) = simulate(
      only: [],
      () => tasks.all(
        () => send("kim", "SURVEY north 2027-03-01 99.85"),
        () => write_bytes_until("ann", "WATCH\n", 2s, reply => reply.bytes().contains("camp")),
      ),
    )
    expect heard.bytes() == "OK\nWARNING 2027-03-01 camp\n"
  })
}

test "when two of an officer's watchers acknowledge at once, each gets just the next warning" {
  with_server(() => {
    register_three()
    move_clock(day * 40)
    desks: List<Text> = ["desk", "phone"]
    for desk in desks { expect watch_as_ann(desk) == "OK\nWARNING 2027-03-11 camp" }
    replies = simulate(only: [], () => tasks.map(desks, desk => send(desk, "ACK 2027-03-11 camp")))
    for reply in replies {
      expect reply.lines().sorted() == ["OK", "WARNING 2027-03-21 farm"]
    }

    expect send("ann", "QUEUE") == "OK 2\n2027-03-21 farm\n2027-03-31 inn"
  })
}

test "a warning that's acknowledged elsewhere and at once raised again is sent again" {
  with_server(() => {
    register_three()
    move_clock(day * 40)
    expect watch_as_ann("desk") == "OK\nWARNING 2027-03-11 camp"
    send_during_one_sync([
      "ACK 2027-03-11 camp",
      "SURVEY north 2026-11-21 102",
      "SURVEY north 2026-11-21 101",
    ])
    expect send("ann", "QUEUE").starts_with("OK 3\n2027-03-11 camp\n")
    expect receive("desk") == "WARNING 2027-03-11 camp"
  })
}

// The requests that leave camp's warning in the queue can also put it back there.
table CampChange | request: Str                  | takes_it_out: Bool {
  acknowledge    | "ACK 2027-03-11 camp"         | true
  withdraw       | "WITHDRAW camp"               | true
  retract        | "RETRACT north 2026-11-21"    | true
  move           | "SURVEY north 2026-11-21 102" | true
  move_back      | "SURVEY north 2026-11-21 101" | false
  register       | "REGISTER camp north 99.9"    | false
}

test "whatever happens between two looks, a watcher is sent the front of the queue if it's new" {
  changes = [each(CampChange.all), each(CampChange.all), each(CampChange.all)]
  with_server(() => {
    register_three()
    move_clock(day * 40)
    expect watch_as_ann("desk") == "OK\nWARNING 2027-03-11 camp"
    send_during_one_sync(changes.map(change => change.request))

    // Every date has passed, so whatever is at the front is due.
    front = send("ann", "QUEUE").lines().get(1).map(line => "WARNING {line}") else ""
    has_left_queue = changes.any(change => change.takes_it_out)
    expect receive("desk") == if has_left_queue { front } else { "" }
  })
}

// ## Restarts and faults

test "a warning is sent again until it's acknowledged, across restarts" {
  with_server(() => {
    register_three()
    move_clock(day * 20)
    expect send("ann", "WATCH") == "OK\nWARNING 2027-03-11 camp"
    for how in [Stop.power_loss, :clean] {
      restart_after(how)
      expect send("ann", "WATCH") == "OK\nWARNING 2027-03-11 camp"
    }

    expect send("ann", "ACK 2027-03-11 camp") == "OK\nWARNING 2027-03-21 farm"
    for how in [Stop.power_loss, :clean] {
      restart_after(how)
      expect send("ann", "WATCH") == "OK\nWARNING 2027-03-21 farm"
    }
  })
}

test "a withdrawal that's still being synced when its connection breaks gets no warning" {
  with_server(() => {
    register_three()
    move_clock(day * 40)
    set_disk_fault(:slow(700ms))
    expect write_bytes("ann", "WITHDRAW camp\n", 10ms).bytes().is_empty()
    reconnect("ann")
    expect watch_for_warning("ann") == "OK\nWARNING 2027-03-21 farm"
  })
}

test "whatever fails, a confirmed withdrawal or ACK holds, and no other warning is lost" {
  with_server(() => {
    register_three()
    move_clock(day * 40)
    request = each("WITHDRAW camp", "ACK 2027-03-11 camp")
    reply = simulate(() => send("ann", request))
    reconnect("ann")
    heard = watch_for_warning("ann")
    expect heard == "OK\nWARNING 2027-03-21 farm"
      or (heard == "OK\nWARNING 2027-03-11 camp" and reply != "OK")
  })
}

test "whatever fails while a snapshot is taken, every confirmed write comes back" {
  with_server(() => {
    register_three()
    move_clock(day * 40)
    expect send("ann", "ACK 2027-03-11 camp") == "OK"
    expect send("ann", "WITHDRAW farm") == "OK"
    simulate(() => {
      send_sigterm()
      start([])
    })

    for name in people { reconnect(name) }
    expect send("ann", "QUEUE") == "OK 1\n2027-03-31 inn"
    expect send("ann", "WHY camp").contains("\nacknowledged yes\n")
    expect send("kim", "SURVEY north 2027-03-01 100") == "OK 2"
  })
}
