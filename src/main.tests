// These tests run the real main on a simulated network, disk and clock. Each starts on 2027-03-01.
import server/scenarios { power_loss, send_sigterm, set_disk_fault, start, wait, write_bytes }

with scenarios

fn with_server(scenario: fn()) {
  scenarios.run(main, settings: ["--listen", "127.0.0.1:8090"], scenario)
}

// Sends a request on the named connection, which stays open, and returns what arrives in reply.
fn send(connection: Str, request: Str) -> Text {
  write_bytes(connection, "{request}\n", 5s).bytes().utf8_lossy().trim_end()
}

test "surveys survive a power failure and a shutdown" {
  with_server(() => {
    expect send("a", "SURVEY north 2020-01-01 100") == "OK 1"
    power_loss()
    start([])
    expect send("b", "SURVEY north 2021-01-01 99.5") == "OK 2"
    send_sigterm()
    start([])
    expect send("c", "SURVEY north 2019-01-01 101.125") == "OK 3"
  })
}

test "a survey replaces one of the same day" {
  with_server(() => {
    expect send("a", "SURVEY north 2020-01-01 100") == "OK 1"
    expect send("a", "SURVEY north 2020-01-01 -3") == "OK 1"
    expect send("a", "SURVEY south 2020-01-01 100") == "OK 1"
  })
}

test "a survey that's malformed or from the future is refused" {
  with_server(() => {
    for arguments in [
      "north 2021-02-29 1",
      "north 2020-01-01 100000.001",
      "north 2020-01-01 1.0001",
      "north 2020-01-01 NaN",
      "nörth 2020-01-01 1",
      "{"n".repeat(65)} 2020-01-01 1",
    ] {
      expect send("a", "SURVEY {arguments}") == "ERR bad"
    }

    expect send("a", "SURVEY north 2027-03-02 1") == "ERR future"
    expect send("a", "SURVEY north 2027-03-01 1") == "OK 1"
  })
}

test "a line that isn't a command closes the connection, and the lines after it aren't run" {
  with_server(() => {
    reply = write_bytes("a", "HELLO\nSURVEY north 2020-01-01 1\n", 1s)
    expect reply.bytes() == "ERR unknown\n"
    expect reply.is_closed()
    expect send("b", "x".repeat(2_000)) == "ERR long"
    expect send("c", "SURVEY north 2021-01-01 1") == "OK 1"
  })
}

test "a survey that can't be saved isn't confirmed or kept" {
  with_server(() => {
    expect send("a", "SURVEY north 2019-01-01 1") == "OK 1"
    set_disk_fault(:full)
    expect send("a", "SURVEY north 2020-01-01 1") == "ERR down"
    set_disk_fault(:ok)
    wait(1m)
    expect send("b", "SURVEY north 2021-01-01 1") == "OK 2"
  })
}
