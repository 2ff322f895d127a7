// How logs and failures read as text.

part of panel_init

RunLog is Shown {
  fn text(self) -> Text { @entries.map(entry => "{entry}").join("\n") }
}

Entry is Shown {
  fn text(self) -> Text {
    micros = @at.micros()
    "{micros / 1000}.{(micros % 1000).zero_pad(3)}".pad_start(9) + " ms  {@event}"
  }
}

Event is Shown {
  fn text(self) -> Text {
    match self {
      :wrote(command) => "write {command}"
      :write_failed(command) => "write {command} failed"
      :write_interrupted(command) => "write {command} interrupted"
      :optional_failed(command, why) => "write {command} failed (optional): {on_one_line(why)}"
      :read(register, bytes) => "read {register} {in_hex(bytes)}"
      :read_failed(register) => "read {register} failed"
      :read_interrupted(register) => "read {register} interrupted"
      :chose(name) => "chose {on_one_line(name)}"
      :recovery(number, retries) => "recovery {number} of {retries}"
    }
  }
}

Command is Shown {
  fn text(self) -> Text {
    if @parameters.is_empty() {
      "0x{@code.hex(2)}"
    } else {
      "0x{@code.hex(2)} {in_hex(@parameters)}"
    }
  }
}

Register is Shown {
  fn text(self) -> Text { "{on_one_line(@name)} (0x{@address.hex(2)})" }
}

Stopped is Shown {
  fn text(self) -> Text {
    ending = if @was_also_interrupted { "; interrupted before its delay had elapsed" } else { "" }
    "stopped at {@place}: {@reason}{ending}"
  }
}

Place is Shown {
  fn text(self) -> Text {
    @within.map(choice => "step {choice.step} > {on_one_line(choice.variant)} > ").join("")
      + "step {@step}"
  }
}

Reason is Shown {
  fn text(self) -> Text {
    match self {
      :write_failed(command, why) => "couldn't write {command}: {on_one_line(why)}"
      :read_failed(register, why) => "couldn't read {register}: {on_one_line(why)}"
      :short_read(register, bytes) | :long_read(register, bytes) =>
        "{register} returned {bytes.size.with_noun("byte", "bytes")} instead of {register.size}"
      :asleep(register) => "can't read {register} until a sleep-out has woken the panel"
      :no_variant(id) => "no variant matches the ID {in_hex(id)}"
      :not_ready(NotReady { register, answer, mask, value }) =>
        "{register} is {in_hex(answer)}, wanted {in_hex(value)} under mask {in_hex(mask)}"
      :bad_variant(bad) => "{bad}"
      :bad_wait(bad) => "{bad}"
      :interrupted => "the run was canceled or ran out of time"
    }
  }
}

BadVariant is Shown {
  fn text(self) -> Text {
    size = @id_size.with_noun("byte", "bytes")
    "variant {on_one_line(@name)} needs a mask and a value of {size} each"
  }
}

BadWait is Shown {
  fn text(self) -> Text {
    size = @register.size.with_noun("byte", "bytes")
    "a wait on {@register} needs a mask and a value of {size} each"
  }
}

// Every name and description is printed through this, so that no part of one can pass for an entry.
fn on_one_line(text: Str) -> Text {
  var line = ""
  for character in text.chars {
    // These are the control characters, and Unicode's line and paragraph separators.
    is_control = Int(character) is 0..=0x1f | 0x7f..=0x9f | 0x2028 | 0x2029
    line.push_char(if is_control { ' ' } else { character })
  }

  line
}

fn in_hex(bytes: [u8]) -> Text { "[{bytes.map(byte => byte.hex(2)).join(" ")}]" }
