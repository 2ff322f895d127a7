// A fake panel, for testing an init sequence without a board.

pub type Request = write(u8, List<u8>) | read(u8, RegisterSize)

// One use of the bus, as the panel saw it.
pub data Transfer { request: Request, started: MonotonicTime, ended: MonotonicTime }

// Answers reads from `registers` or `answers`, and records every transfer with its time. It starts
// asleep.
pub data FakePanel {
  // What each address holds. A read of more bytes than that comes back short.
  registers: Map<u8, List<u8>> = Map(),
  // What an address holds at each read in turn, in place of its entry in `registers`. Every read
  // uses one up, except that the last repeats.
  answers: Map<u8, List<List<u8>>> = Map(),
  // How long the panel needs after sleep-out. Until then, every byte reads as 0.
  wake_time: Duration = 0s,
  // How long each transfer takes.
  transfer_time: Duration = 0s,
  // The position in `transfers` of one that fails, after the panel has seen it.
  failing_transfer: Size? = none,
  // Every write of one of these codes fails in the same way.
  refused_codes: List<u8> = [],
  transfers: List<Transfer> = [],
  // When the panel's registers can first be read, or none while it's asleep.
  awake_from: MonotonicTime? = none,
}

pub FakePanel is PanelBus {
  fn write(edit self, code: u8, parameters: [u8]) -> PanelBus.write {
    if not @record(:write(code, parameters)) { return :canceled }
    if parameters.is_empty() {
      if code == reset_code or code == sleep_in_code { @awake_from = none }
      if code == sleep_out_code {
        @awake_from = @awake_from else (Clock.monotonic() + @wake_time)
      }
    }

    if @has_just_failed() or @refused_codes.has(code) { return :failed("no acknowledgment") }
    :sent
  }

  fn read(edit self, address: u8, size: RegisterSize) -> PanelBus.read {
    is_awake = @awake_from is some(time) and time <= Clock.monotonic()
    answer = @next_answer(address)
    if not @record(:read(address, size)) { return :canceled }
    if @has_just_failed() { return :failed("no acknowledgment") }
    contents = answer else return :answered([])
    :answered(contents.first_items(size).map(byte => if is_awake { byte } else { 0 }))
  }
}

pub fn FakePanel.requests(self) -> List<Request> { @transfers.map(transfer => transfer.request) }

// Returns how long the bus was quiet between each transfer and the next.
pub fn FakePanel.gaps(self) -> List<Duration> {
  var gaps = List<Duration>()
  for i in 1..@transfers.size { gaps.push(@transfers[i].started - @transfers[i - 1].ended) }
  gaps
}

fn FakePanel.next_answer(edit self, address: u8) -> List<u8>? {
  if edit @answers.get(address) is some(answers) and not answers.is_empty() {
    return if answers.size == 1 { answers[0] } else { answers.remove(0) }
  }

  @registers.get(address)
}

// Spends the time of one transfer and records it. Returns false if a cancel or a deadline cut it
// short.
fn FakePanel.record(edit self, take request: Request) -> Bool {
  started = Clock.monotonic()
  is_whole = @transfer_time == 0s or Timer.sleep(@transfer_time) is :woke
  @transfers.push(Transfer { request, started, ended: Clock.monotonic() })
  is_whole
}

fn FakePanel.has_just_failed(self) -> Bool {
  @failing_transfer is some(position) and position + 1 == @transfers.size
}
