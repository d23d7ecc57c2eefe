import codec

fn read(record: [u8]) -> DatedCommand {
  bytes.try_decode<DatedCommand>(record) else panic("a logged command reads back")
}

// These are the bytes that older builds wrote. Version 2 has day 9 ahead of the command.
test "each command that an older build logged is read as today's, on the day that it was judged by" {
  registration = Registration { officer: "ann", transect: "spit", setback: 82 }
  (hex, command, day_in_v1, day_in_v2) = each<(Str, Command, Day, Day)>(
    (
      "c2057c447370697482b2c545dd011adc6301",
      :change("spit", :survey(Survey { day: 1, position: 91.1 })),
      first_day,
      9,
    ),
    ("c270da447370697401", :change("spit", :retract(1)), first_day, 9),
    (
      "c2cae44473706974828e1ab2c5456a6574747902",
      :change("spit", :mark_break(Break { day: 2, cause: "jetty" })),
      first_day,
      9,
    ),
    ("c2c831447370697402", :change("spit", :remove_break(2)), first_day, 9),
    (
      "c2a85c43696e6e83b33c6385d6f644737069741a50400143616e6e",
      :register("inn", registration),
      first_day,
      9,
    ),
    ("c2399c43616e6e43696e6e", :withdraw("ann", "inn"), first_day, 9),
    ("c3e50343616e6e43696e6e03", :acknowledge("ann", "inn", 3), 3, 3),
    ("c451fa43616e6e43696e6e0309", :acknowledge("ann", "inn", 3), 9, 9),
    ("c4af2d43616e6e43696e6e185a09", :set_notice("ann", "inn", 90), 9, 9),
  )
  expect read(try codec.from_hex(hex)) == DatedCommand { command, today: day_in_v1 }
  expect read(try codec.from_hex("830000bd30ebd90209{hex}"))
    == DatedCommand { command, today: day_in_v2 }
}

test "a command in an older build's log can still be read" (command: CommandV1, today: Day) {
  undated = DatedCommandV2 { command, today: none }
  expect bytes.try_decode<DatedCommandV2>(bytes.encode(command)) == undated
  expect read(bytes.encode(command)) == undated.upgraded()

  dated = DatedCommandV2 { command, today }
  expect read(bytes.encode(dated)) == dated.upgraded()
}

test "a command in today's log isn't taken for an older one" (dated: DatedCommand) {
  expect read(bytes.encode(dated)) == dated
}
