with PanelBus = FakePanel {}

test "a log has a line for each event, with its time" {
  log = RunLog {
    began: Clock.monotonic(),
    entries: [
      Entry { at: 0s, event: :wrote(soft_reset()) },
      Entry { at: 5007us, event: :read(revision(), [0x21, 0x07]) },
      Entry { at: 120ms, event: :chose("rev B") },
      Entry { at: 12s, event: :write_failed(pixel_format()) },
      Entry { at: 1h, event: :read_failed(maker()) },
    ],
  }

  expect "{log}".lines() == [
    "    0.000 ms  write 0x01",
    "    5.007 ms  read revision (0x04) [21 07]",
    "  120.000 ms  chose rev B",
    "12000.000 ms  write 0x3a [55] failed",
    "3600000.000 ms  read maker (0xda) failed",
  ]
}

test "a stop says where and why" {
  place = Place { within: [Choice { step: 3, variant: "rev B" }], step: 2 }
  stop = Stopped { place, reason: :short_read(revision(), [0x21]) }
  expect "{stop}"
    == "stopped at step 3 > rev B > step 2: revision (0x04) returned 1 byte instead of 2"
}

fn worded(reason: Reason) -> Text { "{reason}" }

test worded {
  :write_failed(pixel_format(), "parity")            => "couldn't write 0x3a [55]: parity"
  :read_failed(maker(), "parity")                    => "couldn't read maker (0xda): parity"
  :long_read(maker(), [1, 2])                        => "maker (0xda) returned 2 bytes instead of 1"
  :asleep(maker())                                   => "can't read maker (0xda) until a sleep-out has woken the panel"
  :no_variant([0x38, 0x0a])                          => "no variant matches the ID [38 0a]"
  :bad_variant(BadVariant { name: "B", id_size: 3 }) => "variant B needs a mask and a value of 3 bytes each"
  :bad_wait(BadWait { register: revision() })        => "a wait on revision (0x04) needs a mask and a value of 2 bytes each"
  :interrupted                                       => "the run was canceled or ran out of time"
}

test "a line break in a driver's description doesn't pass for an entry" {
  why = "nak\n9.000 ms  write 0x29"
  PanelBus.write.answer_next(:failed(why))
  var runner = Runner.new()
  runner.run(() => [command(0xb9, optional: true), command(0x3a, [0x55])])
  lines = "{runner.log}".lines().map(line => copy line)
  expect lines.size == 2
  expect lines[0].ends_with("write 0xb9 failed (optional): nak 9.000 ms  write 0x29")
  expect runner.log.entries[0].event == :optional_failed(Command { code: 0xb9 }, why)

  PanelBus.write.answer_next(:failed(why))
  runner.run(() => [command(0xb9), command(0x3a, [0x55])]) catch stop {
    expect "{stop}" == "stopped at step 1: couldn't write 0xb9: nak 9.000 ms  write 0x29"
    expect stop.reason == :write_failed(Command { code: 0xb9 }, why)
    return
  }

  panic("the run should have stopped")
}

fn is_one_line(text: Str) -> Bool {
  not (text.has_controls() or text.contains("\u{2028}") or text.contains("\u{2029}"))
}

test "any log prints as one line for each entry" (entries: List<Entry>) {
  log = RunLog { began: Clock.monotonic(), entries }
  printed = "{log}"
  expect printed.lines().size == entries.size
  expect printed.lines().all(is_one_line)
}

test "any stop prints as one line" (stop: Stopped) { expect is_one_line("{stop}") }

// How a text prints as a description, a register's name and a variant's name.
fn printings(text: Str) -> List<Text> {
  register = Register { name: text, address: 0x04 }
  events: List<Event> = [:optional_failed(soft_reset(), text), :read(register, []), :chose(text)]
  reasons: List<Reason> = [
    :write_failed(soft_reset(), text),
    :read_failed(maker(), text),
    :asleep(register),
    :bad_variant(BadVariant { name: text, id_size: 1 }),
  ]

  place = Place { within: [Choice { step: 1, variant: text }], step: 1 }
  events.map(event => "{event}") + reasons.map(worded) + ["{place}"]
}

test "each line break or control character prints as one space, and any other as itself" {
  codes = List.filled_by(0x100, i => Int(i)) + List.filled_by(0x70, i => 0x2000 + i) + [0x1f600]
  for code in codes {
    character = Char.of(u32(code)) else panic("each code is a character")
    text = "<{character}{character}>"
    shown = if is_one_line(text) { text } else { "<  >" }
    expect printings(text) == printings("<>").map(printed => printed.replace("<>", shown))
  }
}
