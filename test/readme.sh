#!/bin/sh
# Tests README.md's examples, which callers copy. It runs in the package's folder.
set -eu

mkdir -p tmp
package=$PWD
caller=$(mktemp -d)
trap 'rm -rf "$caller" "$package"/tmp/readme.*' EXIT

# Prints the block of code in README.md that has this text.
block_with() {
  awk -v text="$1" '
    /^```/ { if (is_open && index(block, text)) printf "%s", block; is_open = !is_open; block = ""; next }
    { block = block $0 "\n" }' README.md
}

block_with 'fn booster_sequence' | sed 's|acme/||' > tmp/readme.stet
block_with 'ms  recovery 1 of' > tmp/readme.log

cat > tmp/readme.tests <<'END'
import panel_init { FakePanel, PanelBus, Request, Runner }
import sim

const shown_log: Str = embed "readme.log"

with PanelBus = FakePanel { registers: Map.of_pairs([(0x04, [0x38, 0x21])]), wake_time: 120ms }

fn times_of(request: Request) -> List<Int> {
  PanelBus.transfers
    .filter(transfer => transfer.request == request)
    .map(transfer => (transfer.started - PanelBus.transfers[0].started).ms())
}

test "README: a panel that needs one reset gets its gamma table again" {
  sim.set_max_delay(0ms)
  PanelBus.answers[0x0a] = [[0x00], [0x00], [0x9c]]
  var runner = Runner.new()
  runner.run(booster_sequence)
  expect times_of(:write(0xe0, [0x0d, 0x2e])) == [120, 265]
  expect times_of(:write(0x01, [])) == [140] and times_of(:write(0x29, [])) == [275]
  expect runner.log.variants() == ["rev B", "rev B"]
  expect "{runner.log}\n" == shown_log
}

// How many reads find the booster off.
type Misses = Size where it <= 20

test "README: the display is only turned on with all that was sent before a reset sent again" (
  misses: Misses,
) {
  PanelBus.answers[0x0a] = List<List<u8>>.filled(misses, [0x00]) + [[0x9c]]
  var runner = Runner.new()
  runner.run(booster_sequence) catch panel_init.Stopped { reason: :not_ready(_), .. } {}

  // An example with nothing to lose would show a caller nothing.
  expect not runner.log.variants().is_empty()

  var sent = List<Request>(), since_reset = List<Request>()
  for request in PanelBus.requests() {
    match request {
      :write(0x01, []) => since_reset.clear()
      :write(0x29, _) => expect sent.all(setting => since_reset.has(setting))
      :write(_, _) => { sent.push(request); since_reset.push(request) }
      :read(_, _) => {}
    }
  }
}
END

stet test tmp/readme.tests --only README

# A new port or wait in the package could make every caller grant it more than README.md says.
cd "$caller"
stet new app tool empty > /dev/null
cd app
stet add "$package" acme/panel_init > /dev/null
echo '  may use Clock, Timer' >> package.stet
(cd "$package" && block_with 'fn main') > src/main.stet
(cd "$package" && block_with 'fn rev_b_panel') > src/main.tests

# The first program's times are real ones, so only the rest of each line can be compared.
shown=$(cd "$package" && block_with '0.007 ms' | sed 's/.* ms  //')
printed=$(stet run src/main.stet | sed 's/.* ms  //')
echo "$printed" | grep 'write 0x29'
test "$printed" = "$shown"
stet test
