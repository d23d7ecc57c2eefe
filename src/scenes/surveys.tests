// SURVEY, RETRACT and SURVEYS.
import tasks
import server/scenarios { checkpoint, kill, set_disk_fault, start, wait }
import ./beaches { Season, register_inn_and_farm, register_three, survey_north, survey_spit }
import ./server {
  kim_on_one, logged_by, receive, reconnect, restart, restart_after, send, sign_in, sign_in_on,
  with_server,
}

with scenarios

test "a survey replaces one of the same day" {
  with_server(() => {
    expect send("kim", "SURVEY north 2020-01-01 100") == "OK 1"
    expect send("kim", "SURVEY north 2020-01-01 -3") == "OK 1"
    expect send("kim", "SURVEY south 2020-01-01 100") == "OK 1"
  })
}

test "a survey that's malformed or from the future is refused" {
  with_server(() => {
    for arguments in [
      "north 2021-02-29 1",
      "north 2020-01-01 100000.001",
      "north 2020-01-01 1.0001",
      "north 2020-01-01 NaN",
      "nörth 2020-01-01 1",
      "{"n".repeat(65)} 2020-01-01 1",
    ] {
      expect send("kim", "SURVEY {arguments}") == "ERR bad"
    }

    expect send("kim", "SURVEY north 2027-03-02 1") == "ERR future"
    expect send("kim", "SURVEY north 2027-03-01 1") == "OK 1"
  })
}

test "a survey moves the dates on its transect alone, and logs each move" {
  with_server(() => {
    survey_north()
    expect send("ann", "REGISTER inn north 99.7") == "OK 2027-03-31"
    expect send("ann", "REGISTER pier south 5") == "OK unsurveyed"

    since = checkpoint()
    expect send("kim", "SURVEY north 2026-11-21 103") == "OK 2"
    expect send("kim", "SURVEY north 2026-11-21 103") == "OK 2"
    expect send("kim", "SURVEY north 2026-11-21 99") == "OK 2"
    expect since.log_lines() == [
      `info: survey replaced transect="north" date="2026-11-21" from="101.000" to="103.000" crew="kim"`,
      `info: deadline moved parcel="inn" from="2027-03-31" to="2027-03-11" transect="north" crew="kim"`,
      `info: survey replaced transect="north" date="2026-11-21" from="103.000" to="99.000" crew="kim"`,
      `info: deadline moved parcel="inn" from="2027-03-11" to="never" transect="north" crew="kim"`,
    ]
  })
}

test "surveys come in pages, after any valid date" {
  with_server(() => {
    for year in reverse 0..102 { _ = send("kim", "SURVEY old {1700 + year}-01-01 -{year}") }

    page = send("ann", "SURVEYS old")
    expect page.starts_with("OK 100\n1700-01-01 0.000 used\n")
    expect page.ends_with("\n1799-01-01 -99.000 used")
    expect send("ann", "SURVEYS old 0000-01-01") == page
    expect send("ann", "SURVEYS old 1700-01-01").starts_with("OK 100\n1701-01-01 -1.000 used\n")
    expect send("ann", "SURVEYS old 1800-12-31") == "OK 1\n1801-01-01 -101.000 used"
    expect send("ann", "SURVEYS old 9999-12-31") == "OK 0"
    for request in ["SURVEYS old 2019-02-30", "SURVEYS öld", "BREAKS öld"] {
      expect send("ann", request) == "ERR bad"
    }

    expect send("ann", "BREAKS old 2019-01-01") == "ERR unknown"
  })
}

// ## Mistyped years

test "a survey from before 1700 is refused, and moves no date" {
  with_server(() => {
    survey_spit()
    expect send("ann", "REGISTER inn spit 82") == "OK 2027-12-10"
    for date in ["0224-06-01", "1699-12-31"] {
      expect send("kim", "SURVEY spit {date} 88") == "ERR bad"
    }

    expect send("ann", "QUEUE") == "OK 1\n2027-12-10 inn"
    expect send("kim", "SURVEY old 1700-01-01 88") == "OK 1"
  })
}

type Year = Int where 0 <= it <= 2_100

test "a survey's year can be from 1700 to now, and no other date has that limit" (
  year: Year,
  is_first_day: Bool,
) {
  date = "{year.zero_pad(4)}-{if is_first_day { "01-01" } else { "12-31" }}"
  is_future = date > "2027-03-01"
  is_accepted = year >= 1700 and not is_future
  with_server(() => {
    expect send("kim", "SURVEY old {date} 88")
      == if is_accepted { "OK 1" } else if is_future { "ERR future" } else { "ERR bad" }
    expect send("kim", "SURVEYS old {date}") == "OK 0"
    expect send("kim", "RETRACT old {date}") == if is_accepted { "OK 0" } else { "ERR missing" }
    expect send("kim", "BREAK old {date} storm") == if is_future { "ERR future" } else { "OK 0" }
    expect send("kim", "UNBREAK old {date}") == if is_future { "ERR missing" } else { "OK 0" }
  })
}

test "retracting a survey with a mistyped year puts the dates back" {
  with_server(() => {
    survey_north()
    expect send("ann", "REGISTER inn north 99.7") == "OK 2027-03-31"
    expect send("kim", "SURVEY north 1926-12-01 100.9") == "OK 3"
    expect send("ann", "QUEUE") == "OK 1\n2027-03-01 inn"

    expect send("ann", "RETRACT north 1926-12-01") == "ERR denied"
    expect send("kim", "RETRACT south 1926-12-01") == "ERR missing"
    expect send("kim", "RETRACT north 1926-12-01") == "OK 2"
    expect send("kim", "RETRACT north 1926-12-01") == "ERR missing"
    expect send("ann", "QUEUE") == "OK 1\n2027-03-31 inn"
  })
}

// ## Positions that are replaced or retracted

test "a survey that's replaced or retracted is logged with its position, and who did that" {
  with_server(() => {
    restart(["CREW_TOKENS=kim:the-long-token-of-kim,lee:the-long-token-of-lee"])
    sign_in("lee")
    register_inn_and_farm()
    expect send("ann", "NOTICE inn 365") == "OK"
    expect send("ann", "WATCH") == "OK\nWARNING 2027-12-10 inn"

    expect logged_by("lee", "SURVEY spit 2023-06-01 91.101", "OK 9") == [
      `info: survey replaced transect="spit" date="2023-06-01" from="91.100" to="91.101" crew="lee"`,
      `info: deadline moved parcel="inn" from="2027-12-10" to="2027-12-11" transect="spit" crew="lee"`,
      `info: deadline moved parcel="farm" from="2032-08-01" to="2032-08-02" transect="spit" crew="lee"`,
    ]
    expect receive("ann") == "WARNING 2027-12-11 inn"
    expect logged_by("lee", "SURVEY spit 2023-06-01 91.101", "OK 9") == []

    expect logged_by("kim", "SURVEY old 1700-01-01 88", "OK 1") == []
    expect logged_by("ann", "SURVEY old 1700-01-01 89", "ERR denied") == []
    expect logged_by("kim", "RETRACT old 1700-01-01", "OK 0")
      == [`info: survey retracted transect="old" date="1700-01-01" from="88.000" crew="kim"`]
    expect logged_by("kim", "RETRACT old 1700-01-01", "ERR missing") == []

    // The first start runs those commands again, and the second reads a snapshot.
    since = checkpoint()
    kill()
    for _ in 0..2 { start([]) }
    expect not since.was_logged("survey re")
  })
}

test "each position that leaves SURVEYS is in the log, with what took its place" (season: Season) {
  with_server(() => {
    for work in season {
      before = send("kim", "SURVEYS one")
      since = checkpoint()
      _ = send("kim", work.request("one"))
      after = send("kim", "SURVEYS one")
      var expected = List<Text>()
      for line in before.lines()[1..] {
        if after.contains(line) { continue }
        [date, from, _] = line.words().list() else panic("that's a survey's line")
        expected.push(match after.lines().first_where(each => each.starts_with(date)) {
          some(now) => kim_on_one.replaced(date, from, now.words().list()[1])
          none => kim_on_one.retracted(date, from)
        })
      }

      expect since.log_lines() == expected
    }
  })
}

test "when two crews replace a survey at once, the log has both positions that were lost" {
  with_server(() => {
    expect send("kim", "SURVEY one 2026-01-01 1") == "OK 1"
    sign_in_on("truck", "kim")
    since = checkpoint()
    _ = simulate(
      only: [],
      () => tasks.all(
        () => send("kim", "SURVEY one 2026-01-01 2"),
        () => send("truck", "SURVEY one 2026-01-01 3"),
      ),
    )
    (first, last) = if send("kim", "SURVEYS one").contains(" 3.000 ") { (2, 3) } else { (3, 2) }
    expect since.log_lines().sorted() == [(1, first), (first, last)].map(
      ((from, to)) => kim_on_one.replaced("2026-01-01", "{from}.000", "{to}.000")
    )
  })
}

// ## Races, restarts and faults

test "when a survey races a registration, the parcel ends with the new survey's date" {
  with_server(() => {
    survey_north()
    expect send("ann", "WATCH") == "OK"
    _ = simulate(
      only: [],
      () => tasks.all(
        () => send("kim", "SURVEY north 2026-11-21 103"),
        () => send("ann", "REGISTER inn north 99.7"),
      ),
    )
    expect send("ann", "QUEUE") == "OK 1\n2027-03-11 inn"
  })
}

test "surveys survive a power failure and a shutdown" {
  with_server(() => {
    expect send("kim", "SURVEY north 2020-01-01 100") == "OK 1"
    restart_after(:power_loss)
    expect send("kim", "SURVEY north 2021-01-01 99.5") == "OK 2"
    restart_after(:clean)
    expect send("kim", "SURVEY north 2019-01-01 101.125") == "OK 3"
  })
}

test "a survey that can't be saved isn't confirmed or kept" {
  with_server(() => {
    expect send("kim", "SURVEY north 2019-01-01 1") == "OK 1"
    set_disk_fault(:full)
    expect send("kim", "SURVEY north 2020-01-01 1") == "ERR down"
    set_disk_fault(:ok)
    wait(1m)
    reconnect("kim")
    expect send("kim", "SURVEY north 2021-01-01 1") == "OK 2"
  })
}

// These run many times, each with a crash, a power loss, a full disk or a failed sync at another
// point inside `simulate`.
test "whatever fails, a survey moves all of its dates or none, and a confirmed one is kept" {
  with_server(() => {
    register_three()
    reply = simulate(() => send("kim", "SURVEY north 2026-11-21 102"))
    reconnect("ann")
    queue = send("ann", "QUEUE")
    was_saved = queue == "OK 3\n2027-03-06 camp\n2027-03-11 farm\n2027-03-16 inn"
    was_dropped = queue == "OK 3\n2027-03-11 camp\n2027-03-21 farm\n2027-03-31 inn"
    expect was_saved or (was_dropped and reply != "OK 2")
  })
}
