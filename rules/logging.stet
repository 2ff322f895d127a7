// The terms of the runner's claims that its log is a true record of the bus.

part of panel_init

// A write is confirmed if the driver answered `:sent`. One that isn't may still have reached the
// panel.
spec data Write { code: u8, parameters: List<u8>, is_confirmed: Bool }

spec data Read { address: u8, size: Int, bytes: List<u8>? }

// Whether the log's writes and reads are just those that the bus was given, with their answers.
spec fn RunLog.shows_every_transfer(self) -> Bool {
  @entries.flat_map(write_in) == writes_made() and @entries.flat_map(read_in) == reads_made()
}

spec fn writes_made() -> [Write] {
  PanelBus.write.calls.map(call => Write {
    code: call.args.code,
    parameters: call.args.parameters,
    is_confirmed: call.result is some(:sent),
  })
}

spec fn reads_made() -> [Read] {
  PanelBus.read.calls.map(call => Read {
    address: call.args.address,
    size: call.args.size,
    bytes: if call.result is some(:answered(bytes)) { bytes } else { none },
  })
}

spec fn write_of(command: Command, is_confirmed: Bool) -> Write {
  Write { code: command.code, parameters: command.parameters, is_confirmed }
}

spec fn write_in(entry: Entry) -> [Write] {
  match entry.event {
    :wrote(command) => [write_of(command, is_confirmed: true)]
    :write_failed(command) | :write_interrupted(command) | :optional_failed(command, _) => [
      write_of(command, is_confirmed: false),
    ]
    else => []
  }
}

spec fn read_in(entry: Entry) -> [Read] {
  match entry.event {
    :read(Register { address, size, .. }, bytes) => [Read { address, size, bytes }]
    :read_failed(Register { address, size, .. })
      | :read_interrupted(Register { address, size, .. }) => [Read { address, size, bytes: none }]
    else => []
  }
}

spec fn RunLog.keeps_every_entry(self) -> Bool {
  every RunLog.add(log, _, _) returned _ { log.entries.is_prefix_of(@entries) }
}

// A transfer starts at the time that the first wait returns.
spec fn start_time() -> MonotonicTime? {
  if Pacer.wait.calls.first() is some(call) and call.result is some(time) { time } else { none }
}

spec fn is_at_start_time() -> Bool { last read_clock returned now and start_time() == now }

// Whether this log is `earlier` and then any `event`, at the time that its transfer started.
spec fn RunLog.has_gained(self, earlier: RunLog, event: Event?) -> Bool {
  @began == earlier.began and match event {
    none => @entries == earlier.entries
    some(added) => start_time() is some(time)
      and @entries == earlier.entries + [Entry { at: time - @began, event: added }]
  }
}

// What has to be logged for the one write, or none if it wasn't made.
spec fn write_event(command: Command, is_optional: Bool) -> Event? {
  match PanelBus.write.calls.first() {
    none => none
    some(call) if call.result is some(:sent) => :wrote(command)
    some(call) if is_optional and call.result is some(:failed(why)) =>
      :optional_failed(command, why)
    some(call) if is_optional and call.result is some(:malformed) =>
      :optional_failed(command, malformed_answer)
    some(call) if call.result is some(:failed(_) | :malformed) => :write_failed(command)
    some(_) if is_interrupted returned false => if is_optional {
      :optional_failed(command, driver_timeout)
    } else {
      :write_failed(command)
    }
    some(_) => :write_interrupted(command)
  }
}

spec fn read_event(register: Register) -> Event? {
  match PanelBus.read.calls.first() {
    none => none
    some(call) if call.result is some(:answered(bytes)) => :read(register, bytes)
    some(call) if call.result is some(:failed(_) | :malformed) => :read_failed(register)
    some(_) if is_interrupted returned false => :read_failed(register)
    some(_) => :read_interrupted(register)
  }
}
