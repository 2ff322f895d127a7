// Whole bring-ups of a panel whose transfers take time, and checks of what that panel has seen.

import panel_init { FakePanel, PanelBus, Register, Request, Runner, Step, Variant, command }
import ./outcomes { logged_transfers }
import ./samples { rev_b_panel }

// This tells the helpers below which kind of fake a test has.
with PanelBus = slow_panel()

pub fn slow_panel() -> FakePanel {
  FakePanel { ..rev_b_panel(), wake_time: 120ms, transfer_time: 3ms }
}

pub fn sequence() -> List<Step> {
  id = Register { name: "ID", address: 0x04, size: 2, delay: 15ms }
  gamma: List<Step> = [command(0xe0, [2], 30ms)]
  b = Variant { name: "B", mask: [0xff, 0xf0], value: [0x38, 0x20], steps: gamma }
  other = Variant { name: "other", mask: [0, 0], value: [0, 0], steps: [command(0xe1)] }
  [
    panel_init.reset(10ms),
    panel_init.sleep_out(120ms),
    panel_init.by_id([id], [b, other]) catch _ { panic("the masks fit") },
    command(0x29, delay: 20ms),
  ]
}

// The panel never says that it's ready, so a whole run has three tries and two recoveries.
pub fn stuck_sequence() -> List<Step> {
  status = Register { name: "status", address: 0x04, size: 2, delay: 15ms }
  restart: List<Step> = [panel_init.reset(10ms), panel_init.sleep_out(120ms)]
  [
    panel_init.sleep_out(120ms),
    panel_init.wait_until(status, [0x80, 0], [0x80, 0], 20ms, 20ms, restart, retries: 2),
    command(0x29, delay: 20ms),
  ]
}

// The usual sequence, after two optional commands.
pub fn lenient_sequence() -> List<Step> {
  [command(0xe0, [1], 30ms, optional: true), panel_init.reset(10ms, optional: true)] + sequence()
}

fn needed_after(request: Request) -> Duration {
  match request {
    :write(0x01, _) => 10ms
    :write(0x11, _) => 120ms
    :read(0x04, _) => 15ms
    :write(0xe0, _) => 30ms
    :write(0x29, _) => 20ms
    else => panic("this panel should never be sent {request}")
  }
}

// Runs `sequence`, and expects each transfer since the test began to have had its whole delay.
pub fn expect_a_clean_finish(edit runner: Runner) {
  runner.run(sequence)
  expect runner.log.variants() == ["B"]
  requests = PanelBus.requests()
  for i, gap in PanelBus.gaps() { expect gap >= needed_after(requests[i]) }
}

// Also expects no earlier run of `stuck_sequence` to have got past its wait.
pub fn expect_a_clean_finish_after_waits(edit runner: Runner) {
  expect not PanelBus.requests().has(:write(0x29, []))
  expect_a_clean_finish(edit runner)
}

// Checks the latest run's log against the transfers that the panel saw, from the one at `first`.
pub fn expect_a_true_log(runner: Runner, first: Size) {
  logged = logged_transfers(runner)
  seen = PanelBus.transfers[first..].map(transfer => (transfer.request, transfer.started))
  expect logged.first_items(seen.size) == seen

  // A transfer that starts once the deadline has passed is interrupted before it reaches the
  // driver.
  if logged.size > seen.size {
    expect logged.size == seen.size + 1
    expect runner.log.entries.last()?.event is some(:write_interrupted(_) | :read_interrupted(_))
  }
}
