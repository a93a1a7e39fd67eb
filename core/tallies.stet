// How often each fault was logged, and when. This outlasts overwriting and clearing.
import ./faults { Faults, bit_of }

pub const place_count = 16
pub const max_tally: u32 = 0xffff_ffff

// First and last go by the order of logging, whatever the times say.
pub data Tally {
  code: u8,
  count: u32,         // how many times the fault was logged
  spells: u32,        // how many spells those fall in, each from a first record to its clearing
  counted_from: u32,  // the time of the first occurrence that was counted
  last_time: u32,
  is_partial: Bool,  // whether there may have been more than this says
}

// Returns when the fault first ever occurred, or none if the tally is partial.
pub fn Tally.first_time(self) -> u32? {
  if @is_partial { none } else { @counted_from }
}

pub data Counts { count: u32 = 0, spells: u32 = 0, counted_from: u32 = 0, last_time: u32 = 0 }

// Logging leaves each tally in its place, so that an event changes few bytes of a saved image. The
// codes and ages have arrays of their own, since in a record they would be padded.
pub type Tallies {
  pub readonly codes: [u8; place_count] = [0; place_count],
  pub readonly counts: [Counts; place_count] = [Counts {}; place_count],

  // How many of the other tallies have a later last occurrence.
  pub readonly ages: [u8; place_count] = [0; place_count],

  // A bit for each fault that has occurrences which no tally counts. That makes its tally partial,
  // or if it has none, shows that it was seen.
  pub readonly missed: [u8; 32] = [0; 32],

  pub readonly size: u8 = 0,  // how many places are taken
  pub readonly is_past_known: Bool = true,
} where size <= place_count

// This isn't a claim on the type, since it's false partway through `add`.
pub spec fn Tallies.is_valid(self) -> Bool { are_valid(@codes, @counts, @ages, @size) }

pub spec fn are_valid(
  codes: [u8; place_count],
  counts: [Counts; place_count],
  ages: [u8; place_count],
  size: Int,
) -> Bool {
  size <= place_count and every place in 0..size {
    ages[place] < size
      and 1 <= counts[place].spells <= counts[place].count
      and every earlier in 0..place {
        codes[earlier] != codes[place] and ages[earlier] != ages[place]
      }
  }
}

pub spec fn Tallies.has_seen(self, code: u8) -> Bool { @has_missed(code) or @get(code) is not none }

// Whether both faults have tallies, and the first one's last occurrence is the later.
pub spec fn Tallies.is_later(self, code: u8, other: u8) -> Bool {
  @place_of(code) is some(place) and @place_of(other) is some(its) and @ages[place] < @ages[its]
}

// Whether a place is free, or else holds a fault that's resolved.
pub spec fn Tallies.has_room(self, faults: Faults) -> Bool {
  @size < place_count or any place in 0..Int(@size) { not faults.is_unresolved(@codes[place]) }
}

pub fn Tallies.new(is_past_known: Bool = true) -> Tallies {
  claim result.is_valid() and result.size == 0 and result.is_past_known == is_past_known
  claim every code: u8 { not result.has_seen(code) }

  Tallies { is_past_known }
}

// Returns none if the fields contradict each other.
pub fn Tallies.restore(
  codes: [u8; place_count],
  counts: [Counts; place_count],
  ages: [u8; place_count],
  missed: [u8; 32],
  size: u8,
  is_past_known: Bool,
) -> Tallies? {
  claim (result is not none) == are_valid(codes, counts, ages, size)
  claim if result is some(restored) {
    identical(restored, Tallies { codes, counts, ages, missed, size, is_past_known })
  }

  if size > place_count { return none }
  for place in 0..Int(size) {
    if ages[place] >= size or not (1 <= counts[place].spells <= counts[place].count) { return none }
    if codes[..place].has(codes[place]) or ages[..place].has(ages[place]) { return none }
  }

  Tallies { codes, counts, ages, missed, size, is_past_known }
}

fn Tallies.has_missed(self, code: u8) -> Bool { (@missed[code / 8] & bit_of(code)) != 0 }

// Remembers that this fault has occurrences which no tally counts.
pub fn Tallies.miss(edit self, code: u8) {
  claim every other: u8 {
    @has_missed(other) == (other == code or (old self).has_missed(other))
  }

  @missed[code / 8] |= bit_of(code)
}

fn Tallies.place_of(self, code: u8) -> Int? { @codes[..@size].find(code) }

pub fn Tallies.get(self, code: u8) -> Tally? { @tally_at(try @place_of(code)) }

pub fn Tallies.latest_first(self) -> List<Tally> {
  proved require @is_valid()
  claim every tally in result { @get(tally.code) == tally }
  claim every code: u8 {
    result.count(tally => tally.code == code) == Int(@get(code) is not none)
  }

  claim every at in 1..result.size { @is_later(result[at - 1].code, result[at].code) }

  var places = List.filled_by(@size, place => place)
  prove places.map(place => @codes[place]) == @codes[..@size]
  prove every code: u8 {
    @codes[..@size].count_of(code) == Int(@get(code) is not none)
  }

  prove every code: u8 {
    places.count(place => @codes[place] == code) == Int(@get(code) is not none)
  }

  places.sort_by(place => @ages[place])
  prove every code: u8 {
    places.count(place => @codes[place] == code) == Int(@get(code) is not none)
  }

  found = places.map(place => @tally_at(place))
  prove every code: u8 {
    found.count(tally => tally.code == code) == places.count(place => @codes[place] == code)
  }

  found
}

// Returns the faults that were seen and have no tally, by code.
pub fn Tallies.untallied(self) -> List<u8> {
  claim every code: u8 {
    result.count_of(code) == Int(@has_seen(code) and @get(code) is none)
  }

  List.filled_by(256, code => u8(code)).filter(code => @has_missed(code) and @get(code) is none)
}

fn Tallies.tally_at(self, place: Size) -> Tally {
  require place < @size

  code = @codes[place]
  Counts { count, spells, counted_from, last_time } = @counts[place]
  is_partial = @has_missed(code) or not @is_past_known
  Tally { code, count, spells, counted_from, last_time, is_partial }
}

// Whether the fault's own tally has one more occurrence than it had, or else a new one if there was
// room. It's only partial if it misses something.
pub spec fn Tallies.has_counted(
  self,
  before: Tallies,
  code: u8,
  time: u32,
  begins_spell: Bool,
  faults: Faults,
) -> Bool {
  now = @get(code) else return before.get(code) is none and not before.has_room(faults)
  now.last_time == time
    and if before.get(code) is some(was) {
      now.count == min(was.count + 1, max_tally)
        and now.spells == min(was.spells + Int(begins_spell), max_tally)
        and now.counted_from == was.counted_from
        and now.is_partial == (was.is_partial or was.count == max_tally)
    } else {
      now.count == 1
        and now.spells == 1
        and now.counted_from == time
        and now.is_partial == (before.has_seen(code) or not before.is_past_known)
    }
}

// Whether every other tally is as it was, unless this fault needed its place and it was the
// earliest of those that are resolved.
pub spec fn Tallies.keeps_others(self, before: Tallies, code: u8, faults: Faults) -> Bool {
  every other: u8 {
    other == code
      or @get(other) == before.get(other)
      or (@get(other) is none
        and before.get(code) is none
        and before.size == place_count
        and not faults.is_unresolved(other)
        and every third: u8 {
          faults.is_unresolved(third) or not before.is_later(other, third)
        })
  }
}

// Whether any tally of this fault is now the latest, and the others are in the order that they
// were.
pub spec fn Tallies.puts_first(self, before: Tallies, code: u8) -> Bool {
  every later: u8 {
    every earlier: u8 {
      if @is_later(later, earlier) {
        earlier != code and (later == code or before.is_later(later, earlier))
      }
    }
  }
}

// Counts one occurrence of a fault. `faults` says which tallies have to keep their places.
pub fn Tallies.add(edit self, code: u8, time: u32, begins_spell: Bool, faults: Faults) {
  proved require @is_valid()
  claim never panics
  claim @is_valid() and @is_past_known == old @is_past_known
  claim @has_counted(old self, code, time, begins_spell, faults)
  claim @keeps_others(old self, code, faults)
  claim @puts_first(old self, code)
  claim every other: u8 {
    @has_seen(other) == (other == code or (old self).has_seen(other))
  }

  if @place_of(code) is some(place) {
    @count_again(place, time, begins_spell)
    @make_latest(place)
  } else if @size < place_count {
    place = Int(@size)
    @ages[place] = @size
    @size += 1
    @start(place, code, time)
  } else if @earliest_resolved(faults) is some(place) {
    @miss(@codes[place])
    @start(place, code, time)
  } else {
    @miss(code)
  }
}

fn Tallies.start(edit self, place: Size, code: u8, time: u32) {
  require place < @size

  @codes[place] = code
  @counts[place] = Counts { count: 1, spells: 1, counted_from: time, last_time: time }
  @make_latest(place)
}

fn Tallies.count_again(edit self, place: Size, time: u32, begins_spell: Bool) {
  require place < @size

  if @counts[place].count == max_tally { @miss(@codes[place]) }
  edit counts = @counts[place]
  counts.count = counts.count.saturating_add(1)
  if begins_spell { counts.spells = counts.spells.saturating_add(1) }
  counts.last_time = time
}

fn Tallies.make_latest(edit self, place: Size) {
  require place < @size
  claim every other in 0..Int(@size) {
    was = old @ages[other]
    @ages[other] == if other == place { 0 } else if was < old @ages[place] { was + 1 } else { was }
  }

  own_age = @ages[place]
  for edit age in @ages[..@size] {
    if age < own_age { age += 1 }
  }

  @ages[place] = 0
}

// Returns the place of the resolved fault whose last occurrence was earliest.
fn Tallies.earliest_resolved(self, faults: Faults) -> Int? {
  claim if result is some(found) {
    0 <= found < @size and not faults.is_unresolved(@codes[found])
  }

  claim every place in 0..Int(@size) {
    faults.is_unresolved(@codes[place]) or (result is some(found) and @ages[place] <= @ages[found])
  }

  var earliest: Int? = none
  for place, code in @codes[..@size] {
    if faults.is_unresolved(code) { continue }
    if earliest is some(other) and @ages[other] > @ages[place] { continue }
    earliest = place
  }

  earliest
}

// Whether this fault has no tally, and all else is as it was: the other tallies, their order and
// which faults were seen.
pub spec fn Tallies.lacks_only(self, before: Tallies, code: u8) -> Bool {
  @is_past_known == before.is_past_known
    and (every other: u8 {
      @has_seen(other) == before.has_seen(other)
        and if other == code { @get(other) is none } else { @get(other) == before.get(other) }
    })
    and every later: u8 {
      every earlier: u8 {
        @is_later(later, earlier)
          == (later != code and earlier != code and before.is_later(later, earlier))
      }
    }
}

// Frees this fault's place, and remembers that it was seen. Returns false if it has no tally.
pub fn Tallies.remove(edit self, code: u8) -> Bool {
  proved require @is_valid()
  claim never panics
  claim result == ((old self).get(code) is not none)
  claim @is_valid() and @size == old @size - Int(result)
  claim if result { @lacks_only(old self, code) } else { identical(self, old self) }

  place = @place_of(code) else return false
  @miss(code)
  own_age = @ages[place]
  for edit age in @ages[..@size] {
    if age > own_age { age -= 1 }
  }

  // The last tally fills the gap, so that only one has to move.
  @size -= 1
  @codes[place] = @codes[@size]
  @counts[place] = @counts[@size]
  @ages[place] = @ages[@size]
  true
}
