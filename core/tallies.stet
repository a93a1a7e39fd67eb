// How often each fault was logged, and when. This outlasts overwriting and clearing.
import ./faults { Faults, bit_of }

pub const place_count = 16
pub const max_tally: u32 = 0xffff_ffff

// First and last go by the order of logging, whatever the times say.
pub data Tally {
  code: u8,
  count: u32,         // how many times the fault was logged
  spells: u32,        // how many spells those fall in, each from a first record to its clearing
  counted_from: u32,  // the time of the first occurrence that was counted
  last_time: u32,
  is_partial: Bool,  // whether there may have been more than this says
}

// Returns when the fault first ever occurred, or none if the tally is partial.
pub fn Tally.first_time(self) -> u32? {
  if @is_partial { none } else { @counted_from }
}

pub data Counts { count: u32 = 0, spells: u32 = 0, counted_from: u32 = 0, last_time: u32 = 0 }

// A tally stays in its place, so that an event changes few bytes of a saved image. The codes and
// ages have arrays of their own, since in a record they would be padded.
pub type Tallies {
  pub readonly codes: [u8; place_count] = [0; place_count],
  pub readonly counts: [Counts; place_count] = [Counts {}; place_count],

  // How many of the other tallies have a later last occurrence.
  pub readonly ages: [u8; place_count] = [0; place_count],

  // A bit for each fault that has occurrences which no tally counts. That makes its tally partial,
  // or if it has none, shows that it was seen.
  pub readonly missed: [u8; 32] = [0; 32],

  pub readonly size: u8 = 0,  // how many places are taken
  pub readonly is_past_known: Bool = true,
} where size <= place_count

pub fn Tallies.new(is_past_known: Bool = true) -> Tallies { Tallies { is_past_known } }

// Returns none if the fields contradict each other.
pub fn Tallies.restore(
  codes: [u8; place_count],
  counts: [Counts; place_count],
  ages: [u8; place_count],
  missed: [u8; 32],
  size: u8,
  is_past_known: Bool,
) -> Tallies? {
  if size > place_count { return none }
  for place in 0..Int(size) {
    if ages[place] >= size or not (1 <= counts[place].spells <= counts[place].count) { return none }
    if codes[..place].has(codes[place]) or ages[..place].has(ages[place]) { return none }
  }

  Tallies { codes, counts, ages, missed, size, is_past_known }
}

fn Tallies.has_missed(self, code: u8) -> Bool { (@missed[code / 8] & bit_of(code)) != 0 }

// Remembers that this fault has occurrences which no tally counts.
pub fn Tallies.miss(edit self, code: u8) { @missed[code / 8] |= bit_of(code) }

fn Tallies.place_of(self, code: u8) -> Int? { @codes[..@size].find(code) }

pub fn Tallies.get(self, code: u8) -> Tally? { @tally_at(try @place_of(code)) }

pub fn Tallies.latest_first(self) -> List<Tally> {
  var places = List.filled_by(@size, place => place)
  places.sort_by(place => @ages[place])
  places.map(place => @tally_at(place))
}

// Returns the faults that were seen and have no tally, by code.
pub fn Tallies.untallied(self) -> List<u8> {
  List.filled_by(256, code => u8(code)).filter(code => @has_missed(code) and @get(code) is none)
}

fn Tallies.tally_at(self, place: Size) -> Tally {
  require place < @size

  code = @codes[place]
  Counts { count, spells, counted_from, last_time } = @counts[place]
  is_partial = @has_missed(code) or not @is_past_known
  Tally { code, count, spells, counted_from, last_time, is_partial }
}

// Counts one occurrence of a fault. `faults` says which tallies have to keep their places.
pub fn Tallies.add(edit self, code: u8, time: u32, begins_spell: Bool, faults: Faults) {
  if @place_of(code) is some(place) {
    @count_again(place, time, begins_spell)
    @make_latest(place)
  } else if @size < place_count {
    place = Int(@size)
    @ages[place] = @size
    @size += 1
    @start(place, code, time)
  } else if @earliest_resolved(faults) is some(place) {
    @miss(@codes[place])
    @start(place, code, time)
  } else {
    @miss(code)
  }
}

fn Tallies.start(edit self, place: Size, code: u8, time: u32) {
  require place < @size

  @codes[place] = code
  @counts[place] = Counts { count: 1, spells: 1, counted_from: time, last_time: time }
  @make_latest(place)
}

fn Tallies.count_again(edit self, place: Size, time: u32, begins_spell: Bool) {
  require place < @size

  if @counts[place].count == max_tally { @miss(@codes[place]) }
  edit counts = @counts[place]
  counts.count = counts.count.saturating_add(1)
  if begins_spell { counts.spells = counts.spells.saturating_add(1) }
  counts.last_time = time
}

fn Tallies.make_latest(edit self, place: Size) {
  require place < @size

  own_age = @ages[place]
  for edit age in @ages[..@size] {
    if age < own_age { age += 1 }
  }

  @ages[place] = 0
}

// Returns the place of the resolved fault whose last occurrence was earliest.
fn Tallies.earliest_resolved(self, faults: Faults) -> Int? {
  var earliest: Int? = none
  for place, code in @codes[..@size] {
    if faults.is_unresolved(code) { continue }
    if earliest is some(other) and @ages[other] > @ages[place] { continue }
    earliest = place
  }

  earliest
}
