// The terms of the claims that a read has all of its bytes, or stops the run.

part of panel_init

spec fn reads_were_whole() -> Bool {
  every PanelBus.read(_, size) returned answer { answer is :answered(bytes) and bytes.size == size }
}

spec fn names_any_short_read(reason: Reason) -> Bool {
  every PanelBus.read(address, size) returned answer {
    if answer is :answered(bytes) and bytes.size < size {
      reason is :short_read(register, got)
        and register.address == address
        and register.size == size
        and got == bytes
    }
  }
}

spec fn bytes_read() -> [u8] { reads_made().flat_map(read => read.bytes else []) }
