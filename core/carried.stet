// The first records of unresolved faults that the tape no longer has room for.
//
// They have slots of their own, so carrying one never takes room from a new event. They leave the
// tape oldest first, so the slots are in true order, and come before everything on the tape.

pub const allowance = 16

// Two arrays take less room than one of records, which would be padded.
pub type Carried {
  code_slots: [u8; allowance] = [0; allowance],
  time_slots: [u32; allowance] = [0; allowance],
  size: Size = 0,
} where size <= allowance

pub fn Carried.new() -> Carried { Carried {} }
pub fn Carried.codes(self) -> [u8] { @code_slots[..@size] }
pub fn Carried.times(self) -> [u32] { @time_slots[..@size] }

pub spec fn Carried.holds(self, code: u8, time: u32) -> Bool {
  any slot in 0..@size { @code_slots[slot] == code and @time_slots[slot] == time }
}

pub spec fn Carried.is_full(self) -> Bool { @size == allowance }

pub spec fn Carried.time_of(self, code: u8) -> u32? {
  opaque

  @times()[try @codes().find(code)]
}

pub spec fn Carried.has_distinct_codes(self) -> Bool {
  opaque

  every slot in 0..@size {
    every earlier in 0..slot { @code_slots[earlier] != @code_slots[slot] }
  }
}

// Whether this has all the records of an earlier one, in the same slots.
pub spec fn Carried.extends(self, earlier: Carried) -> Bool {
  earlier.size <= @size and every slot in 0..earlier.size {
    @code_slots[slot] == earlier.code_slots[slot] and @time_slots[slot] == earlier.time_slots[slot]
  }
}

// Keeps a record if there's a free slot. An older one never gives way, since it's more likely to be
// the original cause.
pub fn Carried.offer(edit self, code: u8, time: u32) {
  claim if old @size < allowance {
    @codes() == (old self).codes() + [code] and @times() == (old self).times() + [time]
  } else {
    identical(self, old self)
  }

  claim if (old self).time_of(code) is none and not (old self).is_full() { @time_of(code) == time }
  claim every other: u8 {
    other == code or @time_of(other) == (old self).time_of(other)
  }

  claim if (old self).has_distinct_codes() and (old self).time_of(code) is none {
    @has_distinct_codes()
  }

  if @size == allowance { return }
  @code_slots[@size] = code
  @time_slots[@size] = time
  @size += 1
}

// Frees this fault's slot, if it has one, and keeps the others in order.
pub fn Carried.release(edit self, code: u8) {
  spec codes = (old self).codes()
  spec times = (old self).times()
  claim if codes.find(code) is some(at) {
    @codes() == codes[..at] + codes[at + 1..] and @times() == times[..at] + times[at + 1..]
  } else {
    identical(self, old self)
  }

  // No other fault loses its record.
  claim every other: u8 {
    every time: u32 {
      if other != code and (old self).holds(other, time) { @holds(other, time) }
    }
  }

  claim if (old self).has_distinct_codes() { @has_distinct_codes() and @time_of(code) is none }
  claim every other: u8 {
    other == code or @time_of(other) == (old self).time_of(other)
  }

  slot = @codes().find(code) else return
  @size -= 1
  @code_slots.copy_items(slot + 1, slot, @size - slot)
  @time_slots.copy_items(slot + 1, slot, @size - slot)
}
