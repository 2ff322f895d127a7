// How the runner takes a readback.

part of panel_init

// Reads a readback's registers, and returns the branch that its function picks.
fn Runner.choose_branch(edit self, readback: Readback, edit history: History) -> Branch
    fails Reason {
  spec done = (old self).log.actions()
  spec reads = readback.reads()

  // The choice is made once, from the bytes of all the registers, joined in order.
  claim before Readback.ask(_, id, _) {
    id == bytes_read()
      and reads_were_whole()
      and PanelBus.read.calls.size == readback.registers.size
      and Readback.ask never called
  }

  // A deadline or a cancel only arrives at a wait. Each command has one, and so must each readback,
  // or nothing could stop one that keeps choosing itself.
  claim before Readback.ask(_, _, _) { PanelBus.read called or Timer.sleep returned :woke }

  // It returns the branch that was chosen, and logs its name after the reads.
  claim identical(history, if succeeds { old history + [:chose(result)] } else { old history })
  claim if succeeds {
    Readback.ask returned _ and @log.actions() == done + reads + [:choose(result.name)]
  }

  // For the prover.
  claim if fails { @log.is_partway(done, reads) }
  claim if fails reason { reason.is_about(:readback(readback)) }
  claim before PanelBus.read(_, _) { (old self).may_read() }
  claim if succeeds { @has_read_well(old self) }
  claim if fails reason { @has_stopped_reading(old self, reason) }
  claim if fails reason { @log.bears_out(reason, @is_awake) }

  if readback.registers.is_empty() and is_plainly_interrupted() { fail :interrupted }
  id = @read_id(readback.registers)
  choice = readback.ask(id, edit history) catch problem {
    match problem {
      BadVariant(bad) => fail :bad_variant(bad)
      BadWait(bad) => fail :bad_wait(bad)
    }
  }

  branch = take choice else fail :no_variant(id)
  @log.add(read_clock(), :chose(branch.name))
  branch
}

// Reads the registers in order, and joins their bytes.
fn Runner.read_id(edit self, registers: [Register]) -> List<u8> fails Reason {
  spec done = (old self).log.actions()
  spec reads = registers.map(register => Action.read(register))

  // For the prover.
  claim if succeeds {
    result == bytes_read()
      and PanelBus.read.calls.size == registers.size
      and @log.actions() == done + reads
  }

  claim if fails { @log.is_partway(done, reads) }
  claim if fails reason { reason.is_about_reading(registers) }
  claim before PanelBus.read(_, _) { (old self).may_read() }
  claim if succeeds { @has_read_well(old self) }
  claim if fails reason { @has_stopped_reading(old self, reason) }
  claim if fails reason { @log.bears_out(reason, @is_awake) }

  var id = List<u8>()
  for at, register in registers {
    invariant id == bytes_read() and PanelBus.read.calls.size == at
    invariant @log.actions() == done + reads[..at]
    invariant at == 0 or @is_awake
    invariant @pacer.has_rested_since((old self).pacer)
    invariant @log.has_only_gained_reads((old self).log)
    invariant reads_were_whole()

    id.append(@read(register))
  }

  id
}
