// Saves a ring as 2,048 bytes, and loads it again. Numbers are little-endian.
//
// The words keep their places in the circle, and the tallies keep theirs, so an event changes few
// bytes of the image. Writing only those is quicker, but it doesn't make an EEPROM last longer,
// since the checksum and the low byte of `logged` change in nearly every save.

part of faultring

pub const image_size = 2048

const magic = "FHR2"
const checksum_at = 4         // a u32, the CRC-32 of everything after it
const logged_at = 8           // a u64
const start_time_at = 16      // a u32, the time that the oldest record's gap counts from
const start_at = 20           // a u16, the index of the oldest word
const size_at = 22            // a u16, how many words are in use
const unresolved_at = 24      // 32 bytes, with a bit for each fault, lowest first
const carried_codes_at = 56   // 16 bytes, oldest first
const carried_times_at = 72   // 16 u32s
const carried_count_at = 136  // a byte
const version_at = 137        // a byte
const tally_count_at = 138    // a byte
const past_known_at = 139     // a byte, which is 0 if the ring came from an old image, and else 1
const missed_at = 140         // 32 bytes, with a bit for each fault, as core/tallies.stet describes
const tally_codes_at = 172    // 16 bytes
const tally_ages_at = 188     // 16 bytes
const tally_counts_at = 204   // 4 u32s for each of 16 Counts, and then 60 bytes that are unused

// The image ends with the tape's n words, which are u16s as core/record.stet describes them.
fn words_at<n>() -> Size { image_size - 2 * n }

// The checksum doesn't cover the magic. Without this, a save that was cut off just after it would
// pass an old image off as a new one.
const version = 2

pub type BadImage = wrong_size(Size) | not_a_ring | bad_checksum | inconsistent

BadImage is Shown {
  fn text(self) -> Text {
    match self {
      :wrong_size(size) => "the image has {size} bytes, and a saved ring has {image_size}"
      :not_a_ring => "the image is blank, or isn't a saved ring of this version"
      :bad_checksum => "the image is damaged, or was only partly written"
      :inconsistent => "the image's checksum is right, but its contents are impossible"
    }
  }
}

// What an image of either version holds, if its tape has n words.
type Records<n> { tape: Tape<n>, faults: Faults, carried: Carried, logged: Int }
  claim @tape.is_valid() and @tape.size <= n - spare_words and has_whole_folds(@tape.items())
  claim faults_agree(@faults, @carried, @tape.items())
  claim surviving_total(@carried, @tape.items()) <= @logged

fn Ring.records(self) -> Records<word_count> {
  Records { tape: @tape, faults: @faults, carried: @carried, logged: @logged }
}

pub spec fn Ring.is_saved_in(self, image: [u8]) -> Bool {
  @records().are_saved_in(image) and has_tallies(image, @tallies)
}

spec fn Records.are_saved_in(self, image: [u8]) -> Bool {
  image.size == image_size
    and image.load_le64(logged_at) == @logged
    and image.load_le32(start_time_at) == @tape.start_time
    and image.load_le16(start_at) == @tape.start
    and image.load_le16(size_at) == @tape.size
    and image[unresolved_at..carried_codes_at] == @faults.unresolved
    and has_carried(image, @carried)
    and has_words(image, @tape.words)
}

spec fn has_carried(image: [u8], carried: Carried) -> Bool {
  image.size == image_size
    and image[carried_count_at] == carried.codes().size
    and every slot in 0..carried.codes().size {
      image[carried_codes_at + slot] == carried.codes()[slot]
        and image.load_le32(carried_times_at + 4 * slot) == carried.times()[slot]
    }
}

spec fn has_tallies(image: [u8], tallies: Tallies) -> Bool {
  image.size == image_size
    and image[tally_count_at] == tallies.size
    and image[past_known_at] == u8(tallies.is_past_known)
    and image[missed_at..tally_codes_at] == tallies.missed
    and image[tally_codes_at..tally_ages_at] == tallies.codes
    and image[tally_ages_at..tally_counts_at] == tallies.ages
    and every place in 0..place_count { counts_in(image, place) == tallies.counts[place] }
}

spec fn has_words<n>(image: [u8], words: [u16; n]) -> Bool {
  image.size == image_size
    and every index in 0..n { image.load_le16(words_at<n>() + 2 * index) == words[index] }
}

// This leaves out the detector, and whatever is in a slot that's free.
pub spec fn Ring.has_contents_of(self, other: Ring) -> Bool {
  @records().match_with(other.records()) and identical(@tallies, other.tallies)
}

spec fn Records.match_with<n>(self, other: Records<n>) -> Bool {
  identical(@tape, other.tape)
    and identical(@faults, other.faults)
    and @logged == other.logged
    and @carried.codes() == other.carried.codes()
    and @carried.times() == other.carried.times()
}

pub proof fn contents_say_all(ring: Ring, other: Ring) {
  require ring.has_contents_of(other)
  claim ring.history().entries == other.history().entries
  claim every code: u8 {
    ring.first_time(code) == other.first_time(code)
      and ring.is_unresolved(code) == other.is_unresolved(code)
      and ring.tally(code) == other.tally(code)
      and ring.has_seen(code) == other.has_seen(code)
  }

  claim every log: List<Logged> { ring.has_logged(log) == other.has_logged(log) }
}

pub spec fn is_intact(image: [u8]) -> Bool {
  image.size == image_size
    and image.starts_with(magic)
    and image[version_at] == version
    and image.load_le32(checksum_at) == checksum_of(image)
}

pub fn Ring.save(self) -> [u8; image_size] {
  claim never panics
  claim never allocates
  claim is_intact(result) and @is_saved_in(result)

  var image = [u8(0); image_size]
  image[..checksum_at].copy_from(magic)
  image.store_le64(logged_at, u64(@logged))
  image.store_le32(start_time_at, @tape.start_time)
  image.store_le16(start_at, u16(@tape.start))
  image.store_le16(size_at, u16(@tape.size))
  image[unresolved_at..carried_codes_at].copy_from(@faults.unresolved)
  store_carried(edit image, @carried)
  image[version_at] = version
  store_tallies(edit image, @tallies)
  store_words(edit image, @tape.words)
  image.store_le32(checksum_at, checksum_of(image))
  image
}

fn store_carried(edit image: [u8; image_size], carried: Carried) {
  claim has_carried(image, carried)
  claim every at in 0..carried_codes_at { image[at] == old image[at] }

  for slot, time in carried.times() {
    invariant every done in 0..slot {
      image.load_le32(carried_times_at + 4 * done) == carried.times()[done]
    }

    image.store_le32(carried_times_at + 4 * slot, time)
  }

  image[carried_codes_at..carried_codes_at + carried.codes().size].copy_from(carried.codes())
  image[carried_count_at] = u8(carried.codes().size)
}

fn store_tallies(edit image: [u8; image_size], tallies: Tallies) {
  claim has_tallies(image, tallies)
  claim every at in 0..tally_count_at { image[at] == old image[at] }

  for place, counts in tallies.counts {
    at = tally_counts_at + 16 * place
    image.store_le32(at, counts.count)
    image.store_le32(at + 4, counts.spells)
    image.store_le32(at + 8, counts.counted_from)
    image.store_le32(at + 12, counts.last_time)
  }

  image[tally_count_at] = tallies.size
  image[past_known_at] = u8(tallies.is_past_known)
  image[missed_at..tally_codes_at].copy_from(tallies.missed)
  image[tally_codes_at..tally_ages_at].copy_from(tallies.codes)
  image[tally_ages_at..tally_counts_at].copy_from(tallies.ages)
}

fn store_words(edit image: [u8; image_size], words: [u16; word_count]) {
  claim has_words(image, words)
  claim every at in 0..words_at<word_count>() { image[at] == old image[at] }

  for index, word in words { image.store_le16(words_at<word_count>() + 2 * index, word) }
}

// Returns the ring that was saved, which carries on just as it would have, even in mid-sequence.
// It also opens an image from before there were tallies, as old_image.stet describes.
pub fn Ring.load(image: [u8]) -> Ring fails BadImage {
  claim never panics
  claim never allocates
  claim terminates
  claim if succeeds {
    ((is_intact(image) and result.is_saved_in(image)) or is_intact_and_old(image))
      and result.logged <= 1 << 56
  }

  claim every saved: Ring {
    if is_intact(image) and saved.is_saved_in(image) and saved.logged <= 1 << 56 {
      succeeds and result.has_contents_of(saved)
    }
  }

  // An old image opens too, and what was true of its records stays true.
  claim every saved: Records<old_word_count> {
    if is_intact_and_old(image) and saved.are_saved_in(image) and saved.logged <= 1 << 56 {
      succeeds and result.comes_from(saved) and every log: List<Logged> {
        if saved.have_logged(log) { result.has_logged(log) }
      }
    }
  }

  if image.size != image_size { fail :wrong_size(image.size) }
  is_old = image.starts_with(old_magic)
  if not is_old and not image.starts_with(magic) { fail :not_a_ring }
  if image.load_le32(checksum_at) != checksum_of(image) { fail :bad_checksum }
  if image[version_at] != if is_old { old_version } else { version } { fail :inconsistent }

  if is_old {
    return upgraded(records_in<old_word_count>(image) else fail :inconsistent)
  }

  ring_in(image) else fail :inconsistent
}

fn checksum_of(image: [u8]) -> u32 {
  require image.size == image_size

  crc.crc32(0, image[logged_at..])
}

// Returns none if a field is out of range, or the fields contradict each other.
fn ring_in(image: [u8]) -> Ring? {
  require image.size == image_size
  claim if result is some(ring) { ring.is_saved_in(image) and ring.logged <= 1 << 56 }
  claim every saved: Ring {
    if saved.is_saved_in(image) and saved.logged <= 1 << 56 {
      result is some(ring) and ring.has_contents_of(saved)
    }
  }

  Records { tape, faults, carried, logged } = try records_in<word_count>(image)
  Ring {
    detector: folding.detector_after(tape),
    tape,
    faults,
    carried,
    tallies: try tallies_in(image),
    logged,
  }
}

fn records_in<n>(image: [u8]) -> Records<n>? {
  require image.size == image_size
  claim if result is some(records) { records.are_saved_in(image) and records.logged <= 1 << 56 }
  claim every saved: Records<n> {
    if saved.are_saved_in(image) and saved.logged <= 1 << 56 {
      result is some(records) and records.match_with(saved)
    }
  }

  (start, size) = (image.load_le16(start_at), image.load_le16(size_at))
  tape = try Tape.restore(words_in<n>(image), start, size, image.load_le32(start_time_at))
  carried = try carried_in(image)

  // No real count passes 2^56, and one that did might overflow at a later event.
  logged = try Size.of(image.load_le64(logged_at))
  faults = Faults.restore(image[unresolved_at..carried_codes_at])
  surviving = carried.codes().size + try tape.count_events()
  if surviving > logged or not carrying.agree_on_faults(faults, carried, tape) { return none }
  Records { tape, faults, carried, logged }
}

fn words_in<n>(image: [u8]) -> [u16; n] {
  require image.size == image_size
  claim has_words(image, result)
  claim every saved: Records<n> {
    if has_words(image, saved.tape.words) { result == saved.tape.words }
  }

  var words = [u16(0); n]
  for index in 0..n { words[index] = image.load_le16(words_at<n>() + 2 * index) }
  words
}

fn carried_in(image: [u8]) -> Carried? {
  require image.size == image_size
  claim (result is none) == (image[carried_count_at] > allowance)
  claim if result is some(carried) { has_carried(image, carried) }

  if image[carried_count_at] > allowance { return none }
  var carried = Carried.new()
  for slot in 0..Int(image[carried_count_at]) {
    carried.offer(image[carried_codes_at + slot], image.load_le32(carried_times_at + 4 * slot))
  }

  carried
}

fn tallies_in(image: [u8]) -> Tallies? {
  require image.size == image_size
  claim if result is some(found) { found.is_valid() and has_tallies(image, found) }
  claim every saved: Tallies {
    if saved.is_valid() and has_tallies(image, saved) {
      result is some(found) and identical(found, saved)
    }
  }

  if image[past_known_at] > 1 { return none }
  var counts = [Counts {}; place_count]
  for place in 0..place_count { counts[place] = counts_in(image, place) }
  Tallies.restore(
    codes: bytes_at<place_count>(image, tally_codes_at),
    counts: counts,
    ages: bytes_at<place_count>(image, tally_ages_at),
    missed: bytes_at<32>(image, missed_at),
    size: image[tally_count_at],
    is_past_known: image[past_known_at] == 1,
  )
}

fn bytes_at<n>(image: [u8], at: Size) -> [u8; n] {
  require at + n <= image.size

  var bytes = [u8(0); n]
  bytes.copy_from(image[at..at + n])
  bytes
}

fn counts_in(image: [u8], place: Size) -> Counts {
  require image.size == image_size, place < place_count

  at = tally_counts_at + 16 * place
  Counts {
    count: image.load_le32(at),
    spells: image.load_le32(at + 4),
    counted_from: image.load_le32(at + 8),
    last_time: image.load_le32(at + 12),
  }
}
