// NOTICE, and the warnings that it makes due early.
import tasks
import server/scenarios { checkpoint, day, kill, move_clock, write_bytes }
import ./beaches { bring_hut_forward_by_jetty, register_inn_and_farm, register_three, survey_spit }
import ./server {
  Stop, go_back_to_january_7, kim_on_spit, logged_by, receive, reconnect, restart, restart_after,
  send, send_during_one_sync, watch_as_ann, why, with_server,
}

with scenarios

test "only a parcel's own officer sets its notice, to a whole number of days up to 3650" {
  with_server(() => {
    register_inn_and_farm()
    for person in ["bob", "kim"] { expect send(person, "NOTICE inn 90") == "ERR denied" }
    for days in ["3651", "-1", "1.5", "+5", "1e2", "soon", "18446744073709551621"] {
      expect send("ann", "NOTICE inn {days}") == "ERR bad"
    }

    expect send("ann", "NOTICE ïnn 90") == "ERR bad"
    expect send("ann", "NOTICE nowhere 90") == "ERR missing"
    expect send("ann", "WHY inn").starts_with("OK 11\n")
    expect send("ann", "NOTICE inn") == "ERR unknown"
  })
}

test "a parcel needs no date to have notice, and a withdrawal forgets it" {
  with_server(() => {
    expect send("ann", "REGISTER hut cove 10") == "OK unsurveyed"
    expect send("ann", "NOTICE hut 3650") == "OK"
    reply = send("ann", "WHY hut")
    expect reply.starts_with("OK 6\n") and reply.ends_with("\nnotice 3650")

    expect send("ann", "WITHDRAW hut") == "OK"
    expect send("ann", "NOTICE hut 90") == "ERR missing"
    expect send("ann", "REGISTER hut cove 10") == "OK unsurveyed"
    expect send("ann", "WHY hut").starts_with("OK 5\n")
  })
}

test "a warning is due once its date is within its notice" {
  with_server(() => {
    register_inn_and_farm()
    for name in ["ann", "bob"] { expect send(name, "WATCH") == "OK" }
    expect send("ann", "NOTICE inn 336") == "OK"
    expect receive("ann") == ""
    expect send("ann", "ACK 2027-12-10 inn") == "ERR future"

    since = checkpoint()
    expect send("ann", "NOTICE inn 337") == "OK\nWARNING 2027-12-10 inn"
    expect receive("bob") == ""
    expect since.log_lines() == [`info: warning sent parcel="inn" date="2027-12-10" officer="ann"`]
    expect send("ann", "QUEUE") == "OK 1\n2027-12-10 inn"
    reply = send("ann", "WHY inn")
    expect reply.starts_with("OK 12\n") and reply.ends_with("\nnotice 337")
    expect why("inn", "date") == "2027-12-10" and why("inn", "acknowledged") == "no"
  })
}

test "shorter notice puts a warning off, and one that's acknowledged isn't sent again" {
  with_server(() => {
    register_inn_and_farm()
    expect send("ann", "WATCH") == "OK"
    expect send("ann", "NOTICE inn 337") == "OK\nWARNING 2027-12-10 inn"
    expect send("ann", "NOTICE inn 0") == "OK"
    expect send("ann", "ACK 2027-12-10 inn") == "ERR future"
    expect send("ann", "WHY inn").starts_with("OK 11\n")

    expect send("ann", "NOTICE inn 365") == "OK\nWARNING 2027-12-10 inn"
    expect send("ann", "ACK 2027-12-10 inn") == "OK"
    expect send("ann", "QUEUE") == "OK 0"
    expect send("ann", "NOTICE inn 30") == "OK"
    expect send("ann", "ACK 2027-12-10 inn") == "OK"
    expect send("ann", "NOTICE inn 365") == "OK"
    expect why("inn", "acknowledged") == "yes"
    move_clock(day * 337)
    expect receive("ann") == ""
  })
}

test "a parcel keeps its notice through a moved date, a repeated REGISTER and a restart" {
  how = each(Stop.all)
  with_server(() => {
    register_inn_and_farm()
    expect send("ann", "WATCH") == "OK"
    expect send("ann", "NOTICE inn 365") == "OK\nWARNING 2027-12-10 inn"
    expect send("ann", "ACK 2027-12-10 inn") == "OK"
    expect logged_by("kim", "SURVEY spit 2023-06-01 91.5", "OK 9") == [
      kim_on_spit.replaced("2023-06-01", "91.100", "91.500"),
      kim_on_spit.moved("inn", "2027-12-10", "2028-04-30"),
      kim_on_spit.moved("farm", "2032-08-01", "2033-02-04"),
    ]
    expect receive("ann") == "" and why("inn", "notice") == "365"
    expect send("ann", "ACK 2027-12-10 inn") == "ERR stale"
    expect send("ann", "ACK 2028-04-30 inn") == "ERR future"
    expect send("ann", "ACK 2033-02-04 farm") == "ERR denied"
    expect send("ann", "NOTICE inn 730") == "OK\nWARNING 2028-04-30 inn"

    expect send("ann", "REGISTER inn spit 82") == "OK 2028-04-30"
    expect send("kim", "BREAK spit 2022-01-01 storm") == "OK 9"
    restart_after(how)
    expect send("ann", "WATCH") == "OK\nWARNING 2028-04-30 inn"
    expect send("bob", "WATCH") == "OK"
    reply = send("ann", "WHY inn")
    expect reply.starts_with("OK 15\n") and reply.ends_with("\nbreaks-waiting 1\nnotice 730")
    expect send("ann", "ACK 2028-04-30 inn") == "OK"
    kill()
    restart()
    expect send("ann", "QUEUE") == "OK 0"
  })
}

test "a warning that comes within its notice at midnight is sent within ten seconds" {
  with_server(() => {
    register_inn_and_farm()
    expect send("kim", "SURVEY spit 2023-06-01 91.5") == "OK 9"
    expect send("bob", "WATCH") == "OK"
    expect send("bob", "NOTICE farm 2219") == "OK"
    expect receive("bob") == ""
    move_clock(day)
    expect write_bytes("bob", "", 10s).bytes() == "WARNING 2033-02-04 farm\n"
    expect send("bob", "ACK 2033-02-04 farm") == "OK"
  })
}

// ## Earlier warnings are brought forward

test "notice sends no warning ahead of an earlier date, and holds none back" {
  with_server(() => {
    register_three()
    expect send("ann", "WATCH") == "OK"
    expect send("ann", "NOTICE inn 90") == "OK\nWARNING 2027-03-11 camp"
    expect send("ann", "NOTICE farm 90") == "OK"
    expect send("ann", "ACK 2027-03-21 farm") == "OK"

    move_clock(day * 10)
    expect receive("ann") == ""
    expect send("ann", "ACK 2027-03-11 camp") == "OK\nWARNING 2027-03-31 inn"
  })
}

test "notice brings forward a warning that's two days ahead of it, or has the same date" {
  (lot, setback, date) = each(("shed", "75.01", "2032-07-30"), ("cabin", "75", "2032-08-01"))
  with_server(() => {
    go_back_to_january_7()
    survey_spit()
    expect send("ann", "REGISTER {lot} spit {setback}") == "OK {date}"
    expect send("ann", "REGISTER farm spit 75") == "OK 2032-08-01"
    expect send("ann", "WATCH") == "OK"
    expect send("ann", "NOTICE farm 3650") == "OK\nWARNING {date} {lot}"
    expect send("ann", "ACK {date} {lot}") == "OK\nWARNING 2032-08-01 farm"
    expect send("ann", "ACK 2032-08-01 farm") == "OK"
    move_clock(day * 3_650)
    expect receive("ann") == ""
  })
}

// Sets the clock back to 2027-01-07, from which barn's date is 586 days off. Both officers watch.
fn register_six_on_spit() {
  go_back_to_january_7()
  survey_spit()
  expect send("ann", "REGISTER inn spit 82") == "OK 2027-12-10"
  expect send("ann", "REGISTER barn spit 81") == "OK 2028-08-15"
  expect send("ann", "REGISTER farm spit 75") == "OK 2032-08-01"
  for lot in ["a", "b", "c"] {
    expect send("bob", "REGISTER {lot} spit 82") == "OK 2027-12-10"
  }

  for name in ["ann", "bob"] { expect send(name, "WATCH") == "OK" }
}

test "notice brings forward only its own officer's warnings, and only those ahead of it" {
  with_server(() => {
    register_six_on_spit()
    explanation = send("ann", "WHY inn")
    expect send("ann", "NOTICE barn 585") == "OK"
    expect receive("ann") == ""
    expect send("ann", "ACK 2027-12-10 inn") == "ERR future"

    expect send("ann", "NOTICE barn 586") == "OK\nWARNING 2027-12-10 inn"
    expect send("ann", "WHY inn") == explanation and explanation.starts_with("OK 11\n")
    expect send("ann", "ACK 2032-08-01 farm") == "ERR future"
    expect receive("bob") == ""
    expect send("bob", "ACK 2027-12-10 a") == "ERR future"
  })
}

test "a warning that was brought forward can be put off, and comes back after a restart" {
  how = each(Stop.all)
  with_server(() => {
    register_six_on_spit()
    expect send("ann", "NOTICE barn 586") == "OK\nWARNING 2027-12-10 inn"
    expect send("ann", "NOTICE barn 0") == "OK"
    expect send("ann", "ACK 2027-12-10 inn") == "ERR future"
    expect send("ann", "NOTICE barn 730") == "OK\nWARNING 2027-12-10 inn"

    restart_after(how)
    expect send("bob", "WATCH") == "OK"
    expect send("ann", "WATCH") == "OK\nWARNING 2027-12-10 inn"
    expect send("ann", "ACK 2027-12-10 inn") == "OK\nWARNING 2028-08-15 barn"
    expect send("ann", "ACK 2028-08-15 barn") == "OK"
    expect receive("ann") == ""
    kill()
    restart()
    expect send("ann", "QUEUE") == "OK 1\n2032-08-01 farm"
  })
}

test "on a tied date, notice reaches the names ahead of it, until it leaves the queue" {
  with_server(() => {
    register_six_on_spit()
    expect send("bob", "NOTICE b 365") == "OK\nWARNING 2027-12-10 a"
    expect send("bob", "ACK 2027-12-10 c") == "ERR future"
    expect send("bob", "WITHDRAW b") == "OK"
    expect send("bob", "ACK 2027-12-10 a") == "ERR future"
    expect send("bob", "NOTICE c 365") == "OK\nWARNING 2027-12-10 a"
    expect send("bob", "ACK 2027-12-10 c") == "OK"
    expect send("bob", "ACK 2027-12-10 a") == "ERR future"
  })
}

test "a break can bring forward a warning on another transect, and its removal puts that off" {
  with_server(() => {
    bring_hut_forward_by_jetty()
    expect send("kim", "UNBREAK spit 2020-06-01") == "OK 10"
    expect send("bob", "ACK 2029-12-31 hut") == "ERR future"
    expect send("kim", "BREAK spit 2020-06-01 jetty") == "OK 5"
    expect receive("bob") == "WARNING 2029-12-31 hut"
  })
}

test "a warning with notice is sent each time that the one ahead of it leaves the queue" {
  with_server(() => {
    bring_hut_forward_by_jetty()
    expect logged_by("kim", "RETRACT cove 2025-01-01", "OK 1") == [
      `info: survey retracted transect="cove" date="2025-01-01" from="100.000" crew="kim"`,
      `info: deadline moved parcel="hut" from="2029-12-31" to="undetermined" transect="cove" crew="kim"`,
    ]
    expect receive("bob") == "WARNING 2033-01-02 farm"
    expect send("kim", "SURVEY cove 2025-01-01 100") == "OK 2"
    expect receive("bob") == "WARNING 2029-12-31 hut"
    expect send("bob", "ACK 2029-12-31 hut") == "OK\nWARNING 2033-01-02 farm"
  })
}

// ## Races and faults

// Camp's date is ten days off.
test "a warning that notice puts off is sent again, however soon, and one that stays due isn't" {
  days = each(0, 9, 10, 90)
  with_server(() => {
    register_three()
    expect send("ann", "NOTICE camp 30") == "OK"
    expect watch_as_ann("desk") == "OK\nWARNING 2027-03-11 camp"
    send_during_one_sync(["NOTICE camp {days}", "NOTICE camp 30"])
    expect receive("desk") == if days < 10 { "WARNING 2027-03-11 camp" } else { "" }
  })
}

// Camp's date is ten days off, and is only due through the notice of pier, which is 20 days off.
// Each case has the requests, and whether they put camp off for a moment.
test "a warning that was brought forward is sent again just if it stopped being due meanwhile" {
  (requests, was_put_off) = each<(List<Str>, Bool)>(
    (["NOTICE pier 19", "NOTICE pier 20"], true),
    (["WITHDRAW pier", "NOTICE inn 30"], true),
    (["ACK 2027-03-21 pier", "NOTICE inn 30"], true),
    (["SURVEY cove 2026-11-21 100.5", "SURVEY cove 2026-11-21 101"], true),
    (["RETRACT cove 2026-11-21", "SURVEY cove 2026-11-21 101"], true),
    (["REGISTER hut cove 100", "NOTICE pier 0", "NOTICE pier 20", "WITHDRAW hut"], true),
    (["NOTICE camp 10", "NOTICE camp 0"], false),
    (["NOTICE inn 30", "WITHDRAW pier"], false),
    (["NOTICE inn 30", "ACK 2027-03-21 pier"], false),
    (["SURVEY cove 2026-11-21 101.5", "SURVEY cove 2026-11-21 101"], false),
  )
  with_server(() => {
    register_three()
    expect send("kim", "SURVEY cove 2026-11-21 101") == "OK 1"
    expect send("kim", "SURVEY cove 2027-03-01 100") == "OK 2"
    expect send("ann", "REGISTER pier cove 99.8") == "OK 2027-03-21"
    expect send("ann", "NOTICE pier 20") == "OK"
    expect watch_as_ann("desk") == "OK\nWARNING 2027-03-11 camp"
    send_during_one_sync(requests)
    expect receive("desk") == if was_put_off { "WARNING 2027-03-11 camp" } else { "" }
  })
}

test "when shorter notice races an ACK, the warning is acknowledged or still comes on its day" {
  with_server(() => {
    register_three()
    expect send("ann", "NOTICE camp 10") == "OK"
    expect watch_as_ann("desk") == "OK\nWARNING 2027-03-11 camp"
    (notice_reply, ack_reply) = simulate(
      only: [],
      () => tasks.all(
        () => send("ann", "NOTICE camp 0"),
        () => send("desk", "ACK 2027-03-11 camp"),
      ),
    )
    expect notice_reply == "OK"
    move_clock(day * 10)
    expect (ack_reply, receive("desk")) is ("OK", "") | ("ERR future", "WARNING 2027-03-11 camp")
  })
}

test "whatever fails, a confirmed notice is kept, and no date changes" {
  with_server(() => {
    register_three()
    reply = simulate(() => send("ann", "NOTICE camp 10"))
    reconnect("ann")
    notice = why("camp", "notice")
    expect notice == "10" or (notice is none and reply != "OK")
    expect send("ann", "QUEUE") == "OK 3\n2027-03-11 camp\n2027-03-21 farm\n2027-03-31 inn"
  })
}
