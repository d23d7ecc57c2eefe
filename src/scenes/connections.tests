// How a line is read as a request, and what keeps a connection open or closes it.
import server/scenarios { checkpoint, day, move_clock, send_sigterm, wait, write_bytes }
import ./beaches { register_inns_and_barn, register_three, survey_spit }
import ./server { go_back_to_january_7, receive, reconnect, send, with_server }

with scenarios

test "a request's words can have any white space around them, and a number has several forms" {
  with_server(() => {
    survey_spit()
    expect send("ann", "  REGISTER\tinn spit 82\r") == "OK 2027-12-10"
    for setback in ["82.000", "+82", "8.2e1"] {
      expect send("ann", "  REGISTER\tinn spit {setback}\r") == "OK 2027-12-10"
    }

    expect send("ann", "  REGISTER\tinn spit 82.001\r") == "ERR exists"
  })
}

test "a request with several things wrong is refused for the first that's checked" {
  with_server(() => {
    register_inns_and_barn()
    for (person, request, reply) in [
      ("kim", "SURVEY spït 9999-01-01 x", "ERR future"),
      ("kim", "BREAK spït 9999-01-01 störm", "ERR future"),
      ("kim", "NOTICE inn soon", "ERR denied"),
      ("kim", "ACK soon inn", "ERR denied"),
      ("ann", "SURVEY spït 9999-01-01 x", "ERR denied"),
      ("ann", "SURVEY spit 2020-01-01", "ERR unknown"),
      ("ann", "NOTICE nowhere soon", "ERR bad"),
    ] {
      expect send(person, request) == reply
    }
  })
}

test "a request can have 1,024 bytes before its newline, and no more" {
  with_server(() => {
    register_inns_and_barn()
    expect send("ann", "QUEUE".pad_end(1_024)) == "OK 2\n2027-12-10 Inn\n2027-12-10 inn"
    reply = write_bytes("ann", "{"QUEUE".pad_end(1_025)}\n", 1s)
    expect reply.bytes() == "ERR long\n" and reply.is_closed()
  })
}

// ## Lines that aren't commands

test "a line that isn't UTF-8 is refused, and closes the connection unless it has signed in" {
  with_server(() => {
    for (connection, refusal) in [("stranger", "ERR denied\n"), ("kim", "ERR unknown\n")] {
      reply = write_bytes(connection, [0xff, '\n'], 1s)
      expect reply.bytes() == refusal and reply.is_closed() == (connection == "stranger")
    }
  })
}

test "a line that isn't a command is skipped, and one that's too long closes the connection" {
  with_server(() => {
    reply = write_bytes("kim", "HELLO\nSURVEY north 2020-01-01 1\n", 1s)
    expect reply.bytes() == "ERR unknown\nOK 1\n" and not reply.is_closed()
    last_reply = write_bytes("kim", "{"x".repeat(2_000)}\nSURVEY north 2019-01-01 1\n", 1s)
    expect last_reply.bytes() == "ERR long\n" and last_reply.is_closed()
    reconnect("kim")
    expect send("kim", "SURVEY north 2021-01-01 1") == "OK 2"
  })
}

test "a stray Enter or a mistyped command doesn't end a watch or a crew's connection" {
  with_server(() => {
    go_back_to_january_7()
    survey_spit()
    expect send("ann", "REGISTER farm spit 75") == "OK 2032-08-01"
    expect send("ann", "WATCH") == "OK"
    for line in ["", "queue", "WHY"] { expect send("ann", line) == "ERR unknown" }
    expect send("ann", "NOTICE farm 3650") == "OK\nWARNING 2032-08-01 farm"
    expect send("kim", "HELLO") == "ERR unknown"
    expect send("kim", "BREAKS spit") == "OK 0"
  })
}

// No line of these words can change Ann's camp, but they can earn most of the refusals.
table StrayWord | text: Str {
  ack           | "ACK"
  withdraw      | "WITHDRAW"
  notice        | "NOTICE"
  register      | "REGISTER"
  survey        | "SURVEY"
  why           | "WHY"
  officer       | "OFFICER"
  lower_case    | "queue"
  parcel        | "inn"
  date          | "2027-03-31"
}

type StrayWords = List<StrayWord> where it.size <= 3
type StrayBytes = List<u8> where it.size <= 20
type StrayLine = words(StrayWords) | bytes(StrayBytes)
type StrayLines = List<StrayLine> where it.size <= 6

test "whatever a watcher is refused, its next warning still comes, and only once" (
  lines: StrayLines,
) {
  with_server(() => {
    register_three()
    expect send("ann", "WATCH") == "OK"
    for is_due in [false, true] {
      for line in lines {
        request = match line {
          :words(words) => copy words.map(word => word.text).join(" ").bytes
          :bytes(bytes) => bytes.filter(byte => byte != '\n')
        }

        reply = write_bytes("ann", concat([request, "\n"]), 1s)
        expect not reply.is_closed()

        // Bytes can spell a real command, such as WATCH or ACK, which may change what's sent next.
        if line is :bytes(_) and reply.bytes().starts_with("OK") { return }
        expect not reply.bytes().contains("WARNING")
        expect reply.bytes().starts_with("ERR ") or reply.bytes().starts_with("OK")
      }

      if not is_due { move_clock(day * 10) }
      expect receive("ann") == if is_due { "" } else { "WARNING 2027-03-11 camp" }
    }
  })
}

// ## Silence

test "a connection that isn't watching is closed after ten silent minutes" {
  with_server(() => {
    wait(9m, jumps: 10)
    expect send("ann", "QUEUE") == "OK 0"
    wait(2m, jumps: 10)
    expect write_bytes("bob", "", 1s).is_closed()
    expect send("ann", "QUEUE") == "OK 0"
  })
}

test "a watching officer may stay silent, and doesn't hold up a shutdown" {
  with_server(() => {
    expect send("ann", "WATCH") == "OK"
    wait(11m, jumps: 10)
    expect send("ann", "QUEUE") == "OK 0"
    since = checkpoint()
    send_sigterm()
    expect since.exit_codes() == [0]
    expect checkpoint().at - since.at < 1_000
  })
}
