test "each count stops at its limit, and only a tally that would pass it becomes partial" {
  var tallies = Tallies.new()
  tallies.add(7, 10, true, Faults.new())

  // This stands in for four billion more.
  spells = each(1, max_tally - 1)
  tallies.counts[0] = Counts { ..tallies.counts[0], count: max_tally - 1, spells }

  tallies.add(7, 20, true, Faults.new())
  full = Tally {
    code: 7,
    count: 4_294_967_295,
    spells: spells + 1,
    counted_from: 10,
    last_time: 20,
    is_partial: false,
  }

  expect tallies.get(7) == full and full.first_time() == 10

  begins_spell = each(false, true)
  tallies.add(7, 30, begins_spell, Faults.new())
  later_spells = if spells == 1 and begins_spell { 3 } else { spells + 1 }
  past_full = Tally { ..full, spells: later_spells, last_time: 30, is_partial: true }
  expect tallies.get(7) == past_full and past_full.first_time() is none
}

// Gives a tally to each of faults 0 to 15, with a clock that runs backward.
fn full_tallies() -> Tallies {
  var tallies = Tallies.new()
  for code in u8(0)..16 { tallies.add(code, 100 - code, true, Faults.new()) }
  tallies
}

fn Tallies.without_tally(self, limit: u8) -> List<u8> {
  List.filled_by(limit, code => u8(code)).filter(code => @get(code) is none)
}

test "a new fault takes the place of the resolved one that was last logged earliest" {
  var tallies = full_tallies(), faults = Faults.new()
  _ = faults.raise(0)
  tallies.add(1, 0, true, faults)
  tallies.add(16, 0, true, faults)
  expect tallies.without_tally(17) == [2] and tallies.get(16)?.is_partial == false

  tallies.add(2, 5, true, faults)
  expect tallies.without_tally(17) == [3]
  expect tallies.get(2)
    == Tally { code: 2, count: 1, spells: 1, counted_from: 5, last_time: 5, is_partial: true }
}

test "a fault gets no tally while all 16 are unresolved, and a partial one afterward" {
  var tallies = full_tallies(), faults = Faults.new()
  for code in u8(0)..17 { _ = faults.raise(code) }
  tallies.add(16, 1, true, faults)
  expect tallies.without_tally(17) == [16]

  faults.clear(9)
  tallies.add(16, 2, false, faults)
  expect tallies.without_tally(17) == [9]
  expect tallies.get(16)
    == Tally { code: 16, count: 1, spells: 1, counted_from: 2, last_time: 2, is_partial: true }
}
