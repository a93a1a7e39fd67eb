// Overwrites a tape's oldest records, and carries those that are an unresolved fault's first.

part proofs/carrying

import ./carried { Carried, allowance }
import ./detector { repeats_to_start, run_to_start }
import ./faults { Faults }
import ./folding { extends_fold, folded, may_fold_to, starts_fold }
import ./item { Item, event_total, has_symbol }
import ./record { Count, Period, Symbol, max_period }
import ./tape { Tape, capacity, full_size }

// Where a fault's first record is, if it has one that hasn't been cleared.
pub spec type Standing =
  | absent
  | on_tape(u32)
  | carried(u32)
  | conflict  // it has two of them, or one is still carried after it was cleared

pub spec fn Standing.time(self) -> u32? {
  if self is :on_tape(time) | :carried(time) { time } else { none }
}

pub spec fn Standing.after_item(self, item: Item, code: u8) -> Standing {
  if item.meaning == :event(Symbol { kind: :onset, code }) {
    if self is :absent { :on_tape(item.time) } else { :conflict }
  } else if item.meaning == :event(Symbol { kind: :cleared, code }) {
    if self is :absent | :on_tape(_) { :absent } else { :conflict }
  } else {
    self
  }
}

pub spec fn Standing.after(self, items: [Item], code: u8) -> Standing {
  claim if self is :conflict { result is :conflict }
  claim if result is :carried(_) { result == self }

  first = items.first() else return self
  @after_item(first, code).after(items[1..], code)
}

pub spec fn standing(carried: Carried, items: [Item], code: u8) -> Standing {
  at_start: Standing = if carried.time_of(code) is some(time) { :carried(time) } else { :absent }
  at_start.after(items, code)
}

pub spec fn has_no_conflict(carried: Carried, items: [Item]) -> Bool {
  carried.has_distinct_codes()
    and every code: u8 { standing(carried, items, code) is not :conflict }
}

// Whether each first record that hasn't been cleared is the only one of a fault that's unresolved.
pub spec fn faults_agree(faults: Faults, carried: Carried, items: [Item]) -> Bool {
  has_no_conflict(carried, items) and every code: u8 {
    standing(carried, items, code) is :absent or faults.is_unresolved(code)
  }
}

// Tests that of a tape which logging may not have written.
pub fn agree_on_faults<n>(faults: Faults, carried: Carried, tape: Tape<n>) -> Bool {
  claim result == faults_agree(faults, carried, tape.items())

  var begun = Faults.new()
  for _slot, code in carried.codes() {
    invariant every other: u8 {
      begun.is_unresolved(other) == carried.codes()[.._slot].has(other)
    }

    invariant every slot in 0.._slot { not carried.codes()[..slot].has(carried.codes()[slot]) }

    if not begun.raise(code) { return false }
  }

  spec var done: List<Item> = []
  for item in tape.reader() {
    invariant done + _rest.remaining() == tape.items()
    invariant every other: u8 {
      standing(carried, done, other) is not :conflict
        and (standing(carried, done, other) is not :absent) == begun.is_unresolved(other)
        and (standing(carried, done, other) is :carried(_)) == carried.codes().has(other)
    }

    proof standings_go_on(carried, tape.items(), done, item)
    spec done += [item]
    :event(Symbol { kind, code }) = item.meaning else continue
    if kind is :onset and not begun.raise(code) { return false }
    if kind is :cleared {
      if carried.codes().has(code) { return false }
      begun.clear(code)
    }
  }

  for code in 0..256 {
    if begun.is_unresolved(u8(code)) and not faults.is_unresolved(u8(code)) { return false }
  }

  true
}

// A first record stays where it is, or is carried with its time. It's lost only for want of a slot.
pub spec fn survives(before: Standing, after: Standing, carried: Carried) -> Bool {
  after == before
    or (before is :on_tape(time)
      and (after == :carried(time) or (after is :absent and carried.is_full())))
}

// Which faults are carried once the oldest `lost` items have been overwritten.
pub spec fn codes_after(codes: [u8], items: [Item], lost: Int) -> [u8] {
  if not (0 < lost <= items.size) { return codes }
  earlier = codes_after(codes, items, lost - 1)
  :event(Symbol { kind: :onset, code }) = items[lost - 1].meaning else return earlier
  if earlier.size == allowance or has_symbol(items[lost..], Symbol { kind: :cleared, code }) {
    earlier
  } else {
    earlier + [code]
  }
}

// How many events the ring still holds.
pub spec fn surviving_total(carried: Carried, items: [Item]) -> Int {
  carried.codes().size + event_total(items)
}

// A record leaves the tape whether or not it's carried, so every pass frees a word.
pub fn overwrite_oldest<n>(edit tape: Tape<n>, edit carried: Carried) {
  proved require tape.is_valid(), has_no_conflict(carried, tape.items())
  spec before = (old tape).items()
  claim never panics
  claim tape.is_valid() and min(old tape.size, full_size) <= tape.size <= capacity
  claim is_end_of(tape.items(), before) and (tape.items() == before or tape.size >= full_size)
  claim surviving_total(carried, tape.items()) <= surviving_total(old carried, before)
  claim carried.codes()
    == codes_after((old carried).codes(), before, before.size - tape.items().size)
  claim carried.extends(old carried) and carried.has_distinct_codes()
  claim every code: u8 {
    survives(standing(old carried, before, code), standing(carried, tape.items(), code), carried)
  }

  while tape.is_overfull() {
    invariant is_end_of(tape.items(), before) and (tape.items() == before or tape.size >= full_size)
    invariant surviving_total(carried, tape.items()) <= surviving_total(old carried, before)
    invariant carried.codes()
      == codes_after((old carried).codes(), before, before.size - tape.items().size)

    // No slot is freed here, so slots that were full when a record was lost are still full.
    invariant every code: u8 {
      survives(standing(old carried, before, code), standing(carried, tape.items(), code), carried)
    }

    decreases tape.size

    free_oldest(edit tape, edit carried)
  }
}

pub spec fn is_end_of(end: [Item], whole: [Item]) -> Bool {
  end.size <= whole.size and end == whole[whole.size - end.size..]
}

inline fn free_oldest<n>(edit tape: Tape<n>, edit carried: Carried) {
  proved require tape.is_valid(), tape.size > 0, has_no_conflict(carried, tape.items())
  spec before = (old tape).items()
  claim tape.is_valid() and old tape.size - 3 <= tape.size < old tape.size
  claim is_end_of(tape.items(), before)
  claim surviving_total(carried, tape.items()) <= surviving_total(old carried, before)
  claim carried.codes()
    == codes_after((old carried).codes(), before, before.size - tape.items().size)
  claim carried.extends(old carried) and carried.has_distinct_codes()
  claim every code: u8 {
    survives(standing(old carried, before, code), standing(carried, tape.items(), code), carried)
  }

  Symbol { kind: :onset, code } = tape.drop_oldest() else return
  prove standing(carried, before, code) is not :conflict
  proof after_first_record(tape.start_time, tape.items(), code)

  // Asking whether the fault is unresolved now wouldn't do: it may have been cleared and come back.
  was_cleared = tape.has_event(Symbol { kind: :cleared, code })
  if not was_cleared { carried.offer(code, tape.start_time) }
}
