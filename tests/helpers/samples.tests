// Panels and sequences that several files of tests use.

import panel_init {
  Command, Delay, FakePanel, Interval, PanelBus, Register, RegisterSize, Retries, Step, TimeLimit,
  Variant, by_id, command, sleep_out, wait_until,
}
import tasks

pub fn rev_b_panel() -> FakePanel {
  FakePanel { registers: Map.of_pairs([(0x04, [0x38, 0x21])]) }
}

pub fn refusing(codes: [u8]) -> FakePanel { FakePanel { ..rev_b_panel(), refused_codes: codes } }

// A panel whose status register gives these answers.
pub fn answering(bytes: [u8]) -> FakePanel {
  FakePanel { answers: Map.of_pairs([(0x0a, bytes.map(byte => List.filled(1, byte)))]) }
}

// Hangs on every read and every write of 0xb9, and gives up after 5 ms by a time limit of its own.
pub data ImpatientBoard { says_canceled: Bool }

pub ImpatientBoard is PanelBus {
  fn write(self, code: u8, _parameters: [u8]) -> PanelBus.write {
    if code != 0xb9 { return :sent }
    hang()
    if @says_canceled { :canceled } else { :timed_out }
  }

  fn read(self, _address: u8, _size: RegisterSize) -> PanelBus.read {
    hang()
    if @says_canceled { :canceled } else { :timed_out }
  }
}

fn hang() { _ = tasks.limit_waits(5ms, () => Timer.sleep(1h)) }

pub fn unlock(delay: Delay = 0s) -> Command {
  Command { code: 0xb9, parameters: [0xff, 0x83], delay }
}

pub fn unlock_step(delay: Delay = 0s) -> Step { command(0xb9, [0xff, 0x83], delay, optional: true) }

// A short sequence that has this as its step 2.
pub fn around(take second: Step) -> List<Step> {
  [sleep_out(120ms), second, command(0x3a, [0x55], 10ms), command(0x29)]
}

pub fn unlocking(optional: Bool) -> List<Step> {
  [sleep_out(120ms), command(0xb9, [0xff, 0x83], 10ms, optional), command(0x29)]
}

pub fn gamma_table() -> List<Step> { [command(0xe0, [0x0d, 0x2e], 10ms)] }

pub fn rev_b(take steps: List<Step>) -> Variant {
  Variant { name: "rev B", mask: [0xff, 0xf0], value: [0x38, 0x20], steps }
}

// `delay` is the ID register's.
pub fn choice(take variants: List<Variant>, delay: Delay = 0s) -> Step {
  id = Register { name: "ID", address: 0x04, size: 2, delay }
  by_id([id], variants) catch _ { panic("each mask fits") }
}

pub fn identifying(delay: Delay = 0s) -> List<Step> {
  [sleep_out(120ms), choice([rev_b(gamma_table())], delay)]
}

pub fn status() -> Register { Register { name: "status", address: 0x0a } }

// A sleep-out, a wait and the command 0x29, which each test changes in some way.
pub data Setup {
  register: Register = status(),
  mask: List<u8> = [0x80],
  value: List<u8> = [0x80],
  interval: Interval = 10ms,
  limit: TimeLimit = 50ms,
  recovery: List<Command> = [],
  retries: Retries = 0,
}

pub fn Setup.wait(self) -> Step { @wait_with(@recovery.map(Step.send)) }

pub fn Setup.wait_with(self, take recovery: List<Step>) -> Step {
  wait_until(@register, @mask, @value, @interval, @limit, recovery, @retries) catch _ {
    panic("each mask fits")
  }
}

pub fn Setup.steps(self) -> List<Step> { [sleep_out(120ms), @wait(), command(0x29)] }

pub fn restart() -> List<Command> {
  [Command { code: 0x01, delay: 5ms }, Command { code: 0x11, delay: 120ms }]
}

pub fn recovering() -> Setup { Setup { limit: 10ms, recovery: restart(), retries: 2 } }
