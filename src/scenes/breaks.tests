// BREAK, UNBREAK and BREAKS, and what a break does to dates and to WHY.
import tasks
import server/scenarios
import ./beaches { survey_spit }
import ./server {
  Stop, kim_on_spit, logged_by, receive, reconnect, restart_after, send, sign_in_on, why,
  with_server,
}

with scenarios

// The spit was stable until its jetty was built. The break is one survey short of being in force.
fn survey_spit_and_mark_jetty() {
  survey_spit()
  expect send("ann", "REGISTER inn spit 82") == "OK 2027-12-10"
  expect send("ann", "REGISTER pier spit 95") == "OK 2023-06-01"
  expect send("bob", "REGISTER farm spit 60") == "OK 2042-02-04"
  expect logged_by("kim", "BREAK spit 2020-06-01 jetty", "OK 9") == []
}

fn bring_jetty_into_force() {
  survey_spit_and_mark_jetty()
  expect logged_by("kim", "SURVEY spit 2024-06-01 87.9", "OK 10") == [
    kim_on_spit.moved("inn", "2027-12-10", "2026-01-29"),
    kim_on_spit.moved("pier", "2023-06-01", "2024-06-01"),
    kim_on_spit.moved("farm", "2042-02-04", "2033-01-02"),
  ]
}

fn mark_storm_and_fill() {
  for mark in ["2017-01-01 storm", "2023-09-01 sand", "2023-09-01 fill"] {
    expect logged_by("kim", "BREAK spit {mark}", "OK 5") == []
  }
}

test "a break that's waiting shows in WHY" {
  with_server(() => {
    survey_spit_and_mark_jetty()
    expect send("kim", "BREAKS spit") == "OK 1\n2020-06-01 jetty waiting"
    reply = send("ann", "WHY inn")
    expect reply.starts_with("OK 14\n")
    expect reply.ends_with("\nsurveys-used 9\nbreak none\nbreaks-waiting 1")
  })
}

test "once a break is in force, WHY counts every survey, and its figures come from those used" {
  with_server(() => {
    bring_jetty_into_force()
    expect send("ann", "WHY inn") == """
      OK 14
      officer ann
      transect spit
      setback 82.000
      date 2026-01-29
      reason the band's landward edge reaches the setback
      acknowledged no
      central-date 2026-05-25
      surveys 10
      newest-survey 2024-06-01 87.900
      retreat-per-year 3.010
      band 2026-01-29 82.000 82.954 83.908
      surveys-used 5
      break 2020-06-01 jetty
      breaks-waiting 0
      """
  })
}

test "a survey from before the break in force is counted, and moves no date" {
  with_server(() => {
    bring_jetty_into_force()
    expect logged_by("kim", "SURVEY spit 2016-06-01 150", "OK 10")
      == [kim_on_spit.replaced("2016-06-01", "99.700", "150.000")]
    expect logged_by("kim", "SURVEY spit 2016-06-01 99.7", "OK 10")
      == [kim_on_spit.replaced("2016-06-01", "150.000", "99.700")]
    for person in ["kim", "bob"] {
      expect send(person, "SURVEYS spit 2018-06-01") == """
        OK 6
        2019-06-01 100.100 unused
        2020-06-01 99.900 used
        2021-06-01 97.200 used
        2022-06-01 93.800 used
        2023-06-01 91.100 used
        2024-06-01 87.900 used
        """
    }

    expect logged_by("kim", "SURVEY spit 2020-05-31 0", "OK 11") == []
    expect logged_by("kim", "RETRACT spit 2015-06-01", "OK 10")
      == [kim_on_spit.retracted("2015-06-01", "100.200")]
  })
}

test "a date that a break moves is a new warning, and one that it leaves stays acknowledged" {
  with_server(() => {
    bring_jetty_into_force()
    expect send("ann", "WATCH") == "OK\nWARNING 2024-06-01 pier"
    expect send("ann", "ACK 2024-06-01 pier") == "OK\nWARNING 2026-01-29 inn"
    expect logged_by("kim", "UNBREAK spit 2020-06-01", "OK 10") == [
      kim_on_spit.moved("inn", "2026-01-29", "2026-02-28"),
      kim_on_spit.moved("farm", "2033-01-02", "2038-09-05"),
    ]
    expect receive("ann") == "WARNING 2026-02-28 inn"
    expect send("ann", "ACK 2026-01-29 inn") == "ERR stale"
    expect send("ann", "WHY pier").starts_with("OK 11\n") and why("pier", "acknowledged") == "yes"

    expect logged_by("kim", "BREAK spit 2020-06-01 jetty", "OK 5") == [
      kim_on_spit.moved("inn", "2026-02-28", "2026-01-29"),
      kim_on_spit.moved("farm", "2038-09-05", "2033-01-02"),
    ]
    expect receive("ann") == "WARNING 2026-01-29 inn"
  })
}

test "a retraction sends a break back to waiting, and an earlier one takes over" {
  with_server(() => {
    bring_jetty_into_force()
    mark_storm_and_fill()
    expect send("ann", "WHY inn").ends_with("\nbreak 2020-06-01 jetty\nbreaks-waiting 1")
    expect logged_by("kim", "RETRACT spit 2022-06-01", "OK 9") == [
      kim_on_spit.retracted("2022-06-01", "93.800"),
      kim_on_spit.moved("inn", "2026-01-29", "2024-12-09"),
      kim_on_spit.moved("farm", "2033-01-02", "2033-10-10"),
    ]
    expect why("inn", "surveys") == "9" and why("inn", "retreat-per-year") == "1.827"
    expect send("ann", "WHY inn")
      .ends_with("\nsurveys-used 7\nbreak 2017-01-01 storm\nbreaks-waiting 2")
  })
}

test "a break that's malformed, from the future, from an officer or one too many is refused" {
  with_server(() => {
    expect send("kim", "BREAK spit 2017-01-01 storm") == "OK 0"
    for (person, request, reply) in [
      ("ann", "BREAK spit 2019-01-01 storm", "ERR denied"),
      ("ann", "UNBREAK spit 2017-01-01", "ERR denied"),
      ("kim", "BREAK spit 9999-01-01 storm", "ERR future"),
      ("kim", "BREAK spit 2027-03-02 storm", "ERR future"),
      ("kim", "BREAK spit 2019-02-30 storm", "ERR bad"),
      ("kim", "BREAK spit 2019-01-01 {"s".repeat(65)}", "ERR bad"),
      ("kim", "BREAK spït 2019-01-01 storm", "ERR bad"),
      ("kim", "UNBREAK spit 2019-02-30", "ERR bad"),
      ("kim", "UNBREAK spit 2019-01-01", "ERR missing"),
      ("kim", "UNBREAK spit 9999-01-01", "ERR missing"),
      ("kim", "UNBREAK nowhere 2017-01-01", "ERR missing"),
      ("kim", "BREAK spit 2027-03-01 storm", "OK 0"),
    ] {
      expect send(person, request) == reply
    }

    expect send("kim", "BREAK cove 2021-03-01 fill") == "OK 0"
    for year in 1901..=1999 {
      expect send("kim", "BREAK cove {year}-01-01 storm") == "OK 0"
    }

    expect send("kim", "BREAK cove 2000-01-01 storm") == "ERR many"
    expect send("kim", "BREAK cove 2021-03-01 groin") == "OK 0"
    expect send("kim", "BREAK spit 2019-01-01 sand fill") == "ERR unknown"
  })
}

// ## Races, restarts and faults

test "when a break races its fifth survey and a registration, the dates are the same either way" {
  with_server(() => {
    survey_spit_and_mark_jetty()
    expect send("kim", "UNBREAK spit 2020-06-01") == "OK 9"
    sign_in_on("truck", "kim")
    _ = simulate(
      only: [],
      () => tasks.all(
        () => send("kim", "BREAK spit 2020-06-01 jetty"),
        () => send("truck", "SURVEY spit 2024-06-01 87.9"),
        () => send("ann", "REGISTER camp spit 82"),
      ),
    )
    expect send("ann", "QUEUE") == "OK 3\n2024-06-01 pier\n2026-01-29 camp\n2026-01-29 inn"
  })
}

test "breaks come back after a restart, and the dates that they gave stay acknowledged" {
  how = each(Stop.all)
  with_server(() => {
    bring_jetty_into_force()
    expect send("ann", "ACK 2024-06-01 pier") == "OK"
    mark_storm_and_fill()
    restart_after(how)
    expect send("bob", "BREAKS spit") == """
      OK 3
      2017-01-01 storm past
      2020-06-01 jetty in-force
      2023-09-01 fill waiting
      """
    expect send("ann", "QUEUE") == "OK 1\n2026-01-29 inn"

    // Without the jetty, inn would have another date.
    expect send("ann", "ACK 2026-01-29 inn") == "OK"
    restart_after(how)
    expect send("ann", "QUEUE") == "OK 0"
  })
}

test "a transect needs no surveys to keep its breaks" {
  how = each(Stop.all)
  with_server(() => {
    expect send("kim", "BREAK cove 2021-03-01 fill") == "OK 0"
    expect send("kim", "SURVEY cove 2022-01-01 50") == "OK 1"
    expect send("kim", "RETRACT cove 2022-01-01") == "OK 0"
    restart_after(how)
    expect send("kim", "BREAKS cove") == "OK 1\n2021-03-01 fill waiting"
    for request in ["SURVEYS cove", "BREAKS nowhere", "SURVEYS nowhere"] {
      expect send("kim", request) == "OK 0"
    }

    expect send("ann", "REGISTER hut cove 10") == "OK unsurveyed"
    expect send("ann", "WHY hut").starts_with("OK 5\n")
  })
}

test "whatever fails, a break comes with all of its dates or none, and a confirmed change is kept" {
  with_server(() => {
    bring_jetty_into_force()
    with_jetty = "OK 1\n2020-06-01 jetty in-force\nOK 2\n2024-06-01 pier\n2026-01-29 inn"
    without_jetty = "OK 0\nOK 2\n2024-06-01 pier\n2026-02-28 inn"
    is_marking = each(false, true)
    if is_marking { expect send("kim", "UNBREAK spit 2020-06-01") == "OK 10" }
    (request, confirmation, before, after) = if is_marking {
      ("BREAK spit 2020-06-01 jetty", "OK 5", without_jetty, with_jetty)
    } else {
      ("UNBREAK spit 2020-06-01", "OK 10", with_jetty, without_jetty)
    }

    reply = simulate(() => send("kim", request))
    reconnect("ann")
    state = "{send("ann", "BREAKS spit")}\n{send("ann", "QUEUE")}"
    expect state == after or (state == before and reply != confirmation)
  })
}
