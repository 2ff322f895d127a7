// The terms of the claim that the list of failed optional commands is right. It says that
// `unconfirmed_writes` are `listed_writes` and then any `stopping_write`.

part of panel_init

// What the bus saw: each write that failed or was interrupted.
spec fn unconfirmed_writes() -> [Write] { writes_made().filter(write => not write.is_confirmed) }

// What the caller is told: the writes of the commands that `failed_optional_commands` returns.
spec fn RunLog.listed_writes(self) -> [Write] {
  @entries.flat_map(listed_command_in).map(command => write_of(command, is_confirmed: false))
}

spec fn listed_command_in(entry: Entry) -> [Command] {
  if entry.event is :optional_failed(command, _) { [command] } else { [] }
}

// The write that ended the run, by failing or by being interrupted. It's empty if no write did.
spec fn RunLog.stopping_write(self, reason: Reason) -> [Write] {
  match reason {
    :write_failed(command, _) => [write_of(command, is_confirmed: false)]
    else => if @interrupted_command() is some(command) {
      [write_of(command, is_confirmed: false)]
    } else {
      []
    }
  }
}

spec fn RunLog.interrupted_command(self) -> Command? {
  if @entries.last() is some(entry) and entry.event is :write_interrupted(command) {
    command
  } else {
    none
  }
}
