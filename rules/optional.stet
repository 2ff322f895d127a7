// The terms of the claims about optional commands.

part of panel_init

// The writes that the driver said had failed. A malformed answer or its own timeout counts. An
// interrupted write doesn't, and can only be the last.
spec fn failures() -> [Write] {
  unsent = unsent_writes()
  if write_outcome returned :interrupted { unsent[..max(unsent.size - 1, 0)] } else { unsent }
}

spec fn unsent_writes() -> [Write] {
  PanelBus.write.calls.flat_map(call => if call.result is some(:sent) {
    []
  } else {
    [Write { code: call.args.code, parameters: call.args.parameters, was_sent: false }]
  })
}

// The writes of the commands that `failed_optional_commands` returns.
spec fn RunLog.listed_failures(self) -> [Write] {
  @entries.flat_map(optional_failure_in).map(failure_of)
}

spec fn optional_failure_in(entry: Entry) -> [Command] {
  if entry.event is :optional_failed(command, _) { [command] } else { [] }
}

spec fn failure_in(reason: Reason) -> [Write] {
  if reason is :write_failed(command, _) { [failure_of(command)] } else { [] }
}

spec fn failure_of(command: Command) -> Write {
  Write { code: command.code, parameters: command.parameters, was_sent: false }
}
