// Which faults are unresolved.

pub type Faults {
  pub readonly unresolved: [u8; 32] = [0; 32],  // There's one bit for each code.
}

pub fn Faults.new() -> Faults { Faults {} }

pub fn Faults.restore(unresolved: [u8]) -> Faults {
  require unresolved.size == 32

  var faults = Faults {}
  faults.unresolved.copy_from(unresolved)
  faults
}

pub fn bit_of(code: u8) -> u8 { u8(1) << (code % 8) }

pub fn Faults.is_unresolved(self, code: u8) -> Bool { (@unresolved[code / 8] & bit_of(code)) != 0 }

pub spec fn Faults.count_below(self, limit: Int) -> Int {
  range_list(0, limit).count(code => @is_unresolved(u8.wrap(code)))
}

// Returns true if this is the fault's first occurrence since it was last cleared.
pub fn Faults.raise(edit self, code: u8) -> Bool {
  claim result == not (old self).is_unresolved(code)
  claim every other: u8 {
    @is_unresolved(other) == (other == code or (old self).is_unresolved(other))
  }

  is_first = not @is_unresolved(code)
  @unresolved[code / 8] |= bit_of(code)
  is_first
}

pub fn Faults.clear(edit self, code: u8) {
  claim every other: u8 {
    @is_unresolved(other) == (other != code and (old self).is_unresolved(other))
  }

  @unresolved[code / 8] &= ~bit_of(code)
}
