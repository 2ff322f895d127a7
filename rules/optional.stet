// The terms of the claims about optional commands.

part of panel_init

// The writes that the driver said had failed. A malformed answer counts, and an interruption
// doesn't.
spec fn failures() -> [Write] {
  PanelBus.write.calls.flat_map(call => if call.result is some(:failed(_) | :malformed) {
    [Write { code: call.args.code, parameters: call.args.parameters, was_sent: false }]
  } else {
    []
  })
}

// The writes of the commands that `failed_optional_commands` returns.
spec fn RunLog.listed_failures(self) -> [Write] {
  @entries.flat_map(optional_failure_in).map(failure_of)
}

spec fn optional_failure_in(entry: Entry) -> [Command] {
  if entry.event is :optional_failed(command, _) { [command] } else { [] }
}

spec fn failure_in(reason: Reason) -> [Write] {
  if reason is :write_failed(command, _) { [failure_of(command)] } else { [] }
}

spec fn failure_of(command: Command) -> Write {
  Write { code: command.code, parameters: command.parameters, was_sent: false }
}
