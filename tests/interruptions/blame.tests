// Draws a driver's answers and the time of a deadline or a cancel, and checks what the caller is
// told against what the driver saw.

import panel_init { PanelBus, Register, RegisterSize, Runner, Step, Stopped, command }
import sim
import tasks
import ../helpers/outcomes { interrupt_after }

type Millis = Int where 0 <= it <= 4
type CutOff = Int where 0 <= it <= 40
type Answer = good | short | refused | malformed | timed_out | canceled

// How one transfer goes. A driver that's `deaf` gives its answer even if it's interrupted.
data Turn { time: Millis, answer: Answer, is_deaf: Bool }

// What the log should say of a transfer.
type Verdict = done | failed | interrupted

// It answers well once its turns have run out.
type ScriptedBoard { turns: List<Turn>, verdicts: List<Verdict> = [], free_at: MonotonicTime }

const delay = 3ms

fn ScriptedBoard.transfer(edit self, has_delay: Bool) -> Answer {
  turn = @turns.get(@verdicts.size) else Turn { time: 1, answer: :good, is_deaf: false }

  // In a test, a fake that gives one of these answers at once is taken to mean "nothing yet".
  time = if turn.answer is :timed_out | :canceled { max(turn.time, 1) } else { turn.time }
  is_cut_short = time > 0 and tasks.sleep(time * 1ms) is not :woke
  answer: Answer = if is_cut_short and not turn.is_deaf { :canceled } else { turn.answer }
  @verdicts.push(match answer {
    :good | :short => :done
    :timed_out | :canceled if tasks.is_canceled() => :interrupted
    else => :failed
  })

  if has_delay { @free_at = Clock.monotonic() + delay }
  answer
}

ScriptedBoard is PanelBus {
  fn write(edit self, code: u8, _parameters: [u8]) -> PanelBus.write {
    match @transfer(has_delay: code < 0xb0) {
      :good | :short => :sent
      :refused => :failed("nak")
      :malformed => :malformed
      :timed_out => :timed_out
      :canceled => :canceled
    }
  }

  fn read(edit self, address: u8, _size: RegisterSize) -> PanelBus.read {
    match @transfer(has_delay: address < 0xb0) {
      :good => :answered([0x80])
      :short => :answered([])
      :refused => :failed("nak")
      :malformed => :malformed
      :timed_out => :timed_out
      :canceled => :canceled
    }
  }
}

// Has each kind of transfer, without a delay from 0xb0 up and with one below that.
fn sequence() -> List<Step> {
  status = Register { name: "status", address: 0x0a, delay }
  id = Register { name: "ID", address: 0xda }
  [
    command(0xb9, optional: true),
    command(0x3a, [], delay, optional: true),
    panel_init.sleep_out(delay),
    panel_init.wait_until(status, [0x80], [0x80], 1ms, 0s) catch _ { panic("the mask fits") },
    panel_init.readback([id], _ => panel_init.Branch { name: "", steps: [command(0xe0)] }),
  ]
}

// Returns any stop, and whether the task had been interrupted by the end.
fn run_and_ask(edit runner: Runner) -> (Stopped?, Bool) {
  runner.run(sequence) catch stop { return (stop, tasks.is_canceled()) }
  (none, tasks.is_canceled())
}

test "the log and the stop blame just what happened, and don't hide a delay" (
  good_turns: Millis,
  turns: List<Turn>,
  cut_off: CutOff,
  is_cancel: Bool,
) {
  sim.set_max_delay(0ms)
  start = List.filled(good_turns, Turn { time: 0, answer: :good, is_deaf: false })
  var runner = Runner.new()
  var board = ScriptedBoard { turns: start + turns, free_at: Clock.monotonic() }
  (stop, was_interrupted) = with PanelBus = edit board {
    interrupt_after(cut_off * 1ms, is_cancel, () => run_and_ask(edit runner))
  }

  logged = runner.log.entries.filter_map(entry => match entry.event {
    :wrote(_) | :read(_, _) => Verdict.done
    :write_failed(_) | :optional_failed(_, _) | :read_failed(_) => Verdict.failed
    :write_interrupted(_) | :read_interrupted(_) => Verdict.interrupted
    :chose(_) | :recovery(_, _) => none
  })

  // The last may have been kept from the driver.
  expect logged == board.verdicts or (was_interrupted and logged == board.verdicts + [:interrupted])

  says_interrupted = stop is some(stopped) and stopped.was_interrupted()
  if says_interrupted { expect was_interrupted }
  if Clock.monotonic() < board.free_at or logged.has(:interrupted) { expect says_interrupted }
  if stop?.reason is some(:write_failed(_, _) | :read_failed(_, _)) {
    expect board.verdicts.last() == :failed
  }
}
