import sim

with PanelBus = FakePanel { registers: Map.of_pairs([(0x04, [0x38, 0x21])]), wake_time: 120ms }

test "the fake panel reads as zeros unless it has had time to wake" {
  sim.set_max_delay(0ms)
  expect PanelBus.read(0x04, 2) == :answered([0, 0])
  expect PanelBus.write(sleep_out_code, []) == :sent
  _ = Timer.sleep(119ms)
  expect PanelBus.read(0x04, 2) == :answered([0, 0])
  _ = Timer.sleep(1ms)
  expect PanelBus.read(0x04, 2) == :answered([0x38, 0x21])
  expect PanelBus.write(each(reset_code, sleep_in_code), []) == :sent
  expect PanelBus.read(0x04, 2) == :answered([0, 0])
}

test "the fake panel answers with no more bytes than a register holds" {
  PanelBus.awake_from = Clock.monotonic()
  expect PanelBus.read(0x04, 1) == :answered([0x38])
  expect PanelBus.read(0x04, 3) == :answered([0x38, 0x21])
  expect PanelBus.read(0xda, 1) == :answered([])
}

test "the fake panel records each transfer and the gaps between them, even if one fails" {
  sim.set_max_delay(0ms)
  PanelBus.transfer_time = 2ms
  PanelBus.failing_transfer = 1
  expect PanelBus.write(0x3a, [0x55]) == :sent
  _ = Timer.sleep(7ms)
  expect PanelBus.read(0x04, 2) == :failed("no acknowledgment")
  expect PanelBus.write(0x29, []) == :sent
  expect PanelBus.requests() == [:write(0x3a, [0x55]), :read(0x04, 2), :write(0x29, [])]
  expect PanelBus.gaps() == [7ms, 0s]
}

test "the fake panel sees and fails every write of a code that it refuses, and nothing else" {
  PanelBus.awake_from = Clock.monotonic()
  PanelBus.refused_codes = [0x04, reset_code]
  expect PanelBus.write(0x04, [0xff]) == :failed("no acknowledgment")
  expect PanelBus.write(0x29, []) == :sent
  expect PanelBus.write(0x04, []) == :failed("no acknowledgment")
  expect PanelBus.read(0x04, 1) == :answered([0x38])
  expect PanelBus.write(reset_code, []) == :failed("no acknowledgment")
  expect PanelBus.read(0x04, 1) == :answered([0])
  expect PanelBus.transfers.size == 6
}

test "the fake panel gives a register's answers in turn, and repeats the last" {
  PanelBus.awake_from = Clock.monotonic()
  PanelBus.answers[0x0a] = [[1], [], [3, 4]]
  expect PanelBus.read(0x0a, 1) == :answered([1])
  expect PanelBus.read(0x04, 2) == :answered([0x38, 0x21])
  expect PanelBus.read(0x0a, 1) == :answered([])
  expect PanelBus.read(0x0a, 1) == :answered([3])
  expect PanelBus.read(0x0a, 2) == :answered([3, 4])
}

test "the fake panel's answers take the place of a register's contents, unless there are none" {
  PanelBus.awake_from = Clock.monotonic()
  PanelBus.answers[0x04] = []
  expect PanelBus.read(0x04, 1) == :answered([0x38])
  PanelBus.answers[0x04] = [[1]]
  expect PanelBus.read(0x04, 1) == :answered([1])
}

test "every read uses up one of the fake panel's answers, and a reset doesn't rewind them" {
  PanelBus.answers[0x0a] = [[1], [2], [3], [4], [5]]
  PanelBus.wake_time = 0s
  PanelBus.failing_transfer = 2
  expect PanelBus.read(0x0a, 1) == :answered([0])
  expect PanelBus.write(sleep_out_code, []) == :sent
  expect PanelBus.read(0x0a, 1) == :failed("no acknowledgment")
  expect PanelBus.read(0x0a, 1) == :answered([3])
  expect PanelBus.write(reset_code, []) == :sent
  expect PanelBus.write(sleep_out_code, []) == :sent
  expect PanelBus.read(0x0a, 1) == :answered([4])
}
