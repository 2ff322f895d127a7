#!/bin/sh
# Checks that a program can't get around the runner's rules. It runs in the package's folder.
set -eu

mkdir -p tmp
program=tmp/misuse.stet
trap 'rm -f "$program"' EXIT

# Runs a program whose main has these lines, and prints what it or the compiler said.
run() {
  cat > "$program" <<END
import panel_init

type Board {}

Board is panel_init.PanelBus {
  fn write(self, _code: u8, _parameters: [u8]) -> panel_init.PanelBus.write {
    started = Clock.monotonic()
    _ = Timer.sleep(1ms)
    if Clock.monotonic() - started > 1h { :failed("the bus is stuck") } else { :sent }
  }

  fn read(self, _address: u8, _size: panel_init.RegisterSize) -> panel_init.PanelBus.read {
    _ = (Clock.monotonic(), Clock.monotonic_micros(), Clock.now(), Timer.sleep(1ms))
    :answered([0])
  }
}

fn main() {
  var runner = panel_init.Runner.new()
  with panel_init.PanelBus = (Board {}) {
    $1
    runner.run(() => [panel_init.command(0x29)])
  }
}
END
  stet run "$program" 2>&1
}

# Takes what the misuse is, the words that have to be in the refusal, and the misuse's line.
refused() {
  if said=$(run "$3"); then
    echo "this was allowed: $1"
    exit 1
  fi

  case $said in
    *"$2"*) ;;
    *) echo "$1 was refused for another reason: $said"; exit 1 ;;
  esac
}

# The program has to work without a misuse, or its refusals would show nothing. This also
# checks that the runner's claims leave the clock and the timer free for a driver, a sequence's
# function and a readback's. No test could, since tests aren't held to claims.
run 'runner.run(() => {
      _ = (Clock.monotonic(), Clock.monotonic_micros(), Clock.now(), Timer.sleep(1ms))
      [panel_init.readback([], _ => {
        _ = (Clock.monotonic(), Clock.monotonic_micros(), Clock.now())
        panel_init.Branch { name: "", steps: [] }
      })]
    })'

refused "a readback that writes to the bus, with no delay or log entry" 'error: waits:' \
  'runner.run(() => [panel_init.readback([], _ => { _ = panel_init.PanelBus.write(0, []); none })])'

refused "a copy of a runner, which wouldn't know of later delays" 'is a `unique` type' \
  'var twin = copy runner; twin.run(() => [])'

refused "an edit to the log" 'error: private-field:' \
  'runner.log.entries.clear()'

refused "a negative delay" 'not a valid Delay' \
  'runner.run(() => [panel_init.command(0x29, [], (Env.args().size - 1) * 1ms)])'

refused "a register of no bytes" 'not a valid RegisterSize' \
  '_ = panel_init.Register { name: "ID", address: 4, size: Env.args().size }'

# Prints a line that builds a wait with this interval, limit and number of retries.
wait_with() {
  echo "less = Env.args().size - 1
    status = panel_init.Register { name: \"status\", address: 10 }
    _ = panel_init.wait_until(status, [1], [1], $1, $2, [], $3)"
}

refused "an interval of zero" 'not a valid Interval' "$(wait_with '(less + 1) * 1ms' 0s 0)"
refused "a negative limit" 'not a valid TimeLimit' "$(wait_with 1ms 'less * 1ms' 0)"
refused "a negative number of retries" 'not a valid Retries' "$(wait_with 1ms 0s less)"

refused "an ID too long to count, whose size mustn't wrap to one that a mask fits" 'Overflow' \
  'huge = panel_init.Register { name: "ID", address: 4, size: (1 << 56) - min(Env.args().size, 1) }
    runner.run(() => [panel_init.by_id(List.filled(256, huge), [])])'
