// The terms of the claims that no register is read while the panel is asleep.

part of panel_init

// Whether a sleep-out has been sent, and sent again after each reset or sleep-in.
spec fn sleep_out_stands() -> Bool {
  PanelBus.write(sleep_out_code, []) returned :sent
    and after PanelBus.write(code, parameters) returned _ {
      if parameters.is_empty() and (code == reset_code or code == sleep_in_code) {
        PanelBus.write(sleep_out_code, []) returned :sent
      }
    }
}

// Whether this run has sent a sleep-out that no reset or sleep-in, even a failed one, has undone.
spec fn was_woken() -> Bool {
  writes_made().filter(changes_power).last() is some(write) and write.code == sleep_out_code
}

// The same, for a part of a run that began with the panel awake or not.
spec fn is_left_awake(was_awake: Bool) -> Bool {
  match writes_made().filter(changes_power).last() {
    some(write) => write.code == sleep_out_code
    none => was_awake
  }
}

// Whether such a part has no reset or sleep-in, and either began awake or has sent a sleep-out.
spec fn may_count_as_awake(was_awake: Bool) -> Bool {
  PanelBus.write(reset_code, []) never called
    and PanelBus.write(sleep_in_code, []) never called
    and (was_awake or PanelBus.write(sleep_out_code, []) returned :sent)
}

spec fn changes_power(write: Write) -> Bool {
  write.parameters.is_empty()
    and (write.code == reset_code
      or write.code == sleep_in_code
      or (write.is_confirmed and write.code == sleep_out_code))
}
