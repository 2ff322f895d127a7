import sim
import ./tests/helpers/outcomes { lines, outcome, stop_at }
import ./tests/helpers/samples { choice, gamma_table, rev_b, rev_b_panel }

with PanelBus = two_register_panel()

// A variant that announces itself by sending its name.
fn named(name: Str, mask: [u8], value: [u8]) -> Variant {
  Variant { name, mask, value, steps: [command(0xe0, name)] }
}

fn three_revisions() -> List<Variant> {
  [
    named("B7", [0xff, 0xff, 0xff], [0x38, 0x21, 0x07]),
    named("B", [0xff, 0xf0, 0x00], [0x38, 0x20, 0x00]),
    named("other", [0x00, 0x00, 0x00], [0x99, 0x99, 0x99]),
  ]
}

// Runs a sequence that knows the first `count` of those revisions.
fn Runner.run_revisions(edit self, count: Size) {
  @run(() => [
    sleep_out(120ms),
    by_id([maker(), revision()], three_revisions()[..count]) catch _ { panic("they all fit") },
  ])
}

test "only the first variant that matches is run" {
  (bytes, name) =
    each<(List<u8>, Str)>(([0x21, 0x07], "B7"), ([0x21, 0x06], "B"), ([0x31, 0x07], "other"))
  PanelBus.registers[0x04] = bytes
  var runner = Runner.new()
  runner.run_revisions(3)
  expect runner.log.variants() == [name]
  expect PanelBus.requests()[3..] == [:write(0xe0, name.bytes)]
}

test "an earlier variant wins over a more exact one" {
  expect first_match(three_revisions().reversed(), [0x38, 0x21, 0x07]) == 0
  expect first_match(three_revisions()[..2].reversed(), [0x38, 0x21, 0x07]) == 0
}

test "the first match wins however far down a long list it is" {
  position = each(0, 8, 256, 999)
  PanelBus.registers[0x04] = u16(position).be_bytes()
  var runner = Runner.new()
  runner.run(() => {
    exact = List.filled_by(1000, i => named("{i}", [0xff, 0xff], u16(i).be_bytes()))
    repeats = List.filled_by(1000, i => named("{i} again", [0xff, 0xff], u16(i).be_bytes()))
    [sleep_out(120ms), by_id([revision()], exact + repeats + [named("other", [], [])])]
  })

  expect runner.log.variants() == ["{position}"]
  expect PanelBus.requests()[2..] == [:write(0xe0, "{position}".bytes)]
}

test "a short read doesn't fall through to a variant that matches everything" {
  PanelBus.registers[0x04] = [0x21]
  var runner = Runner.new()
  expect runner.run_revisions(3) fails stop_at(2, :short_read(revision(), [0x21]))
  expect runner.log.variants().is_empty()
}

test "a panel that's still waking answers with zeros, and so gets any default variant"
    with PanelBus = FakePanel { ..rev_b_panel(), wake_time: 120ms } {
  sim.set_max_delay(0ms)
  var runner = Runner.new()
  expect outcome(edit runner, () => {
    other = Variant {
      name: "other",
      mask: [0, 0],
      value: [0, 0],
      steps: [command(0xe0, [0x0f, 0x31])],
    }

    [sleep_out(100ms), choice([rev_b(gamma_table()), other]), command(0x29)]
  }) == "up"

  expect lines(runner)[1..3]
    == ["  100.000 ms  read ID (0x04) [00 00]", "  100.000 ms  chose other"]

  PanelBus.awake_from = none
  expect outcome(edit runner, () => [
    sleep_out(100ms),
    choice([rev_b(gamma_table())]),
    command(0x29),
  ]) == "stopped at step 2: no variant matches the ID [00 00]"
}

test "the run stops if no variant matches" {
  count = each(0, 1, 2)
  PanelBus.registers[0xda] = [0x39]
  var runner = Runner.new()
  expect runner.run_revisions(count) fails stop_at(2, :no_variant([0x39, 0x21, 0x07]))
}

test "a variant of the wrong length is refused before anything is sent, even in an unused branch" {
  (mask, value) = each<(List<u8>, List<u8>)>(
    ([0xff], [0x21]),
    ([0xff, 0xff], [0x21]),
    ([0xff, 0, 0], [0x21, 0, 0]),
  )
  var runner = Runner.new()
  expect runner.run(() => {
    inner = by_id([revision()], [named("typo", mask, value)])
    unused = Variant { name: "unused", mask: [0xff], value: [0x99], steps: [inner] }
    [sleep_out(120ms), by_id([maker()], [unused, named("other", [], [])])]
  }) fails BadVariant { name: "typo", id_size: 2 }

  expect PanelBus.transfers.is_empty()
}

fn late_typo(_id: [u8]) -> Branch? {
  Branch { name: "late", steps: [by_id([revision()], [named("typo", [0xff], [0x21])])] }
}

test "a bad variant that's built during the run stops it" {
  var runner = Runner.new()
  expect runner.run(() => [sleep_out(120ms), readback([maker()], late_typo)]) fails stop_at(
    2,
    :bad_variant(BadVariant { name: "typo", id_size: 2 }),
  )
}

test "a sequence that can't be built leaves an empty log, and not the last run's" {
  var runner = Runner.new()
  runner.run_revisions(3)
  expect runner.run(() => [by_id([maker()], [named("typo", [1, 1], [1, 1])])]) fails BadVariant {
    ..,
  }

  expect runner.log.entries.is_empty()
}
