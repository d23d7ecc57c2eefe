// What every scene uses to drive the server. A scene runs the real main on a simulated network,
// disk and clock, and starts on 2027-03-01. Kim is a crew, and Ann and Bob are officers.
//
// Inside `simulate`, steps run many times, each with a crash, a power loss, a full disk or a failed
// sync at another point. With `only: []`, just the order of the tasks changes.
import server/scenarios {
  Reply, checkpoint, close, day, move_clock, power_loss, send_sigterm, set_disk_fault, start, wait,
  write_bytes, write_bytes_until,
}
import ../main

pub fn with_server(scenario: fn()) {
  settings = [
    "--listen",
    "127.0.0.1:8090",
    "CREW_TOKENS=kim:the-long-token-of-kim",
    "OFFICER_TOKENS=ann:the-long-token-of-ann,bob:the-long-token-of-bob",
  ]
  scenarios.run(main.main, settings: settings, () => {
    for name in people { sign_in(name) }
    scenario()
  })
}

// Makes today 2027-01-07, in a scene that's still on its first day.
pub fn go_back_to_january_7() { move_clock(-day * 53) }

// ## Connections

pub const people: List<Text> = ["kim", "ann", "bob"]
const crews: List<Text> = ["kim", "lee"]

pub fn sign_in_on(connection: Str, name: Str) {
  role = if crews.has(name) { "CREW" } else { "OFFICER" }
  expect send(connection, "{role} the-long-token-of-{name}") == "OK {name}"
}

// Opens a connection that's named after the person.
pub fn sign_in(name: Str) { sign_in_on(name, name) }

pub fn reconnect(name: Str) {
  close(name)
  sign_in(name)
}

fn text_of(reply: Reply) -> Text { reply.bytes().utf8_lossy().trim_end() }

// Sends a request on the named connection, which stays open, and returns what arrives in reply.
pub fn send(connection: Str, request: Str) -> Text {
  text_of(write_bytes(connection, "{request}\n", 5s))
}

// Returns what arrives unasked. It waits long enough for the server to notice a new day.
pub fn receive(connection: Str) -> Text { text_of(write_bytes(connection, "", 15s)) }

// Returns the value that WHY gives for one key.
pub fn why(parcel: Str, key: Str) -> Text? {
  reply = send("ann", "WHY {parcel}")
  line = try reply.lines().first_where(line => line.starts_with("{key} "))
  line[key.size + 1..]
}

// Opens another connection for ann, and returns all that it's sent once it watches.
pub fn watch_as_ann(connection: Str) -> Text {
  sign_in_on(connection, "ann")
  send(connection, "WATCH")
}

// A warning waits for any write that's still being synced, so it can come well after the OK.
pub fn watch_for_warning(connection: Str) -> Text {
  text_of(write_bytes_until(connection, "WATCH\n", 5s, reply => reply.bytes().contains("WARNING")))
}

// Sends each request on a new connection while the disk is slow, so that they all run, in order,
// before any watcher has looked at the queue again.
pub fn send_during_one_sync(requests: [Str]) {
  for at, request in requests {
    is_from_crew = request.starts_with("SURVEY") or request.starts_with("RETRACT")
    sign_in_on("extra-{at}", if is_from_crew { "kim" } else { "ann" })
  }

  set_disk_fault(:slow(700ms))
  expect write_bytes("kim", "SURVEY south 2020-01-01 1\n", 10ms).bytes().is_empty()
  for at, request in requests {
    expect write_bytes("extra-{at}", "{request}\n", 10ms).bytes().is_empty()
  }

  wait(5s)
  set_disk_fault(:ok)
}

// ## Restarts

// A clean stop takes a snapshot. After a power loss, the next start runs the log's commands again.
pub type Stop = clean | power_loss

pub fn stop(how: Stop) {
  match how {
    :clean => send_sigterm()
    :power_loss => power_loss()
  }
}

pub fn restart(settings: [Text] = []) {
  start(settings)
  for name in people { reconnect(name) }
}

pub fn restart_after(how: Stop) {
  stop(how)
  restart()
}

// ## The log

// Sends a request, expects its reply, and returns what it logs about surveys and moves.
pub fn logged_by(connection: Str, request: Str, reply: Str) -> List<Text> {
  since = checkpoint()
  expect send(connection, request) == reply
  since.log_lines().filter(line => not line.contains("warning sent"))
}

// Writes the lines that the log should have for one crew's work on one transect.
pub data CrewLog { crew: Text, transect: Text }

pub const kim_on_one = CrewLog { crew: "kim", transect: "one" }
pub const kim_on_spit = CrewLog { crew: "kim", transect: "spit" }

pub fn CrewLog.moved(self, parcel: Str, from: Str, to: Str) -> Text {
  move = "parcel=\"{parcel}\" from=\"{from}\" to=\"{to}\""
  "info: deadline moved {move} transect=\"{@transect}\" crew=\"{@crew}\""
}

pub fn CrewLog.replaced(self, date: Str, from: Str, to: Str) -> Text {
  change = "date=\"{date}\" from=\"{from}\" to=\"{to}\""
  "info: survey replaced transect=\"{@transect}\" {change} crew=\"{@crew}\""
}

pub fn CrewLog.retracted(self, date: Str, from: Str) -> Text {
  change = "date=\"{date}\" from=\"{from}\""
  "info: survey retracted transect=\"{@transect}\" {change} crew=\"{@crew}\""
}
