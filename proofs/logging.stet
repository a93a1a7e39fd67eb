// Joins up what's proved of the stages of `log`.

part of faultring

// What a ring holds once an event has been added and folded, and before anything is overwritten.
spec data Appended { symbol: Symbol, time: Seconds, carried: Carried, items: List<Item> }

spec fn Appended.newest(self) -> Item { Item { meaning: :event(@symbol), time: @time } }

spec fn Appended.comes_from(self, ring: Ring) -> Bool {
  var released = ring.journal.carried
  if @symbol.kind is :cleared { released.release(@symbol.code) }
  identical(@carried, released)
    and not (@symbol.kind is :onset and ring.is_unresolved(@symbol.code))
    and folding.may_fold_to(ring.journal.tape.items() + [@newest()], @items)
}

proof fn appending_keeps_standing(ring: Ring, step: Appended) {
  require step.comes_from(ring)
  claim event_total(step.items) == ring.recent_count() + 1 by {
    folding.folding_keeps_total(ring.journal.tape.items() + [step.newest()], step.items)
  }

  claim every code: u8 {
    standing(step.carried, step.items, code)
      == if step.symbol == Symbol { kind: :onset, code } {
        :on_tape(step.time)
      } else if step.symbol == Symbol { kind: :cleared, code } {
        :absent
      } else {
        standing(ring.journal.carried, ring.journal.tape.items(), code)
      }
  } by {
    items = ring.journal.tape.items()
    carrying.event_changes_standing(
      ring.journal.carried, step.carried, items, step.symbol, step.time, code,
    )
    carrying.folding_keeps_standing(step.carried, items + [step.newest()], step.items, code)
  }
}

// A tape that has had to overwrite anything still has far more items than the detector looks at.
proof fn overwriting_keeps_newest(
  step: Appended,
  tape: Tape<word_count>,
  carried: Carried,
  detector: Detector,
) {
  spec kept = tape.items()

  require step.items.last() == step.newest(), detector.follows(step.items)
  require tape.is_valid(),
    carrying.is_end_of(kept, step.items),
    kept == step.items or tape.size >= full_size

  claim detector.follows(kept) and event_total(kept) >= min(event_total(step.items), min_recent)
  claim if step.symbol.kind is :onset { standing(carried, kept, step.symbol.code) is not :absent }

  size_follows_items(tape)
  if kept != step.items {
    follows_after_overwriting(detector, step.items, step.items.size - kept.size)
  }

  carrying.one_more_standing(carried, kept[..kept.size - 1], step.newest(), step.symbol.code)
}

proof fn logging_stays_true(before: Ring, step: Appended, after: Ring) {
  spec newest = Logged { event: event_of(step.symbol), time: step.time }
  spec lost = step.items.size - after.journal.tape.items().size

  require step.comes_from(before), after.logged == before.logged + 1
  require tallies_go_on(
    before.tallies,
    after.tallies,
    newest,
    step.symbol.kind is :onset,
    after.journal.faults,
  )
  require step.symbol.kind is not :recurrence or before.is_unresolved(step.symbol.code)
  require carrying.is_end_of(after.journal.tape.items(), step.items)
  require after.journal.carried.codes()
    == carrying.codes_after(step.carried.codes(), step.items, lost)
  require every code: u8 {
    if newest.event == :cleared(code) {
      not after.is_unresolved(code) and after.first_time(code) is none
    } else if newest.event == :fault(code) and not before.is_unresolved(code) {
      after.is_unresolved(code) and after.first_time(code) == newest.time
    } else {
      after.is_unresolved(code) == before.is_unresolved(code)
        and (after.first_time(code) == before.first_time(code) or after.first_time(code) is none)
    }
  }

  claim every log: List<Logged> {
    if before.has_logged(log) { after.has_logged(log + [newest]) }
  } by {
    (full, from) = (log + [newest], log.size - before.recent_count())
    logging_tells(
      before.journal.tape.items(),
      step.symbol,
      step.time,
      step.items,
      after.journal.tape.items(),
      log,
    )
    release_keeps_order(before.journal.carried.codes(), step.carried.codes(), log, newest, from)
    carrying_keeps_order(step.carried.codes(), step.items, lost, full, from)
    tallying_stays_true(
      before.tallies,
      after.tallies,
      log,
      newest,
      step.symbol.kind is :onset,
      after.journal.faults,
    )
  }
}
