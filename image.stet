// Saves a ring as 2,048 bytes, and loads it again. Numbers are little-endian.
//
// The words keep their places in the circle, so an event changes few bytes of the image. Memory
// that wears out, such as an EEPROM, only needs those written.

part of faultring

pub const image_size = 2048

const magic = "FHR1"
const checksum_at = 4         // a u32, the CRC-32 of everything after it
const logged_at = 8           // a u64
const start_time_at = 16      // a u32, the time that the oldest record's gap counts from
const start_at = 20           // a u16, the index of the oldest word
const size_at = 22            // a u16, how many words are in use
const unresolved_at = 24      // 32 bytes, with a bit for each fault, lowest first
const carried_codes_at = 56   // 16 bytes, oldest first
const carried_times_at = 72   // 16 u32s
const carried_count_at = 136  // a byte, and then 55 that are unused
const words_at = 192          // 928 u16s, as core/record.stet describes them

pub type BadImage = wrong_size(Size) | not_a_ring | bad_checksum | inconsistent

BadImage is Shown {
  fn text(self) -> Text {
    match self {
      :wrong_size(size) => "the image has {size} bytes, and a saved ring has {image_size}"
      :not_a_ring => "the image is blank, or isn't a saved ring of this version"
      :bad_checksum => "the image is damaged, or was only partly written"
      :inconsistent => "the image's checksum is right, but its contents are impossible"
    }
  }
}

pub fn Ring.save(self) -> [u8; image_size] {
  claim never allocates

  var image = [u8(0); image_size]
  image[..checksum_at].copy_from(magic)
  image.store_le64(logged_at, u64(@logged))
  image.store_le32(start_time_at, @tape.start_time)
  image.store_le16(start_at, u16(@tape.start))
  image.store_le16(size_at, u16(@tape.size))
  image[unresolved_at..carried_codes_at].copy_from(@faults.unresolved)
  for slot, code in @carried.codes() { image[carried_codes_at + slot] = code }
  for slot, time in @carried.times() { image.store_le32(carried_times_at + 4 * slot, time) }
  image[carried_count_at] = u8(@carried.codes().size)
  for index, word in @tape.words { image.store_le16(words_at + 2 * index, word) }
  image.store_le32(checksum_at, checksum_of(image))
  image
}

// Returns the ring that was saved, which carries on just as it would have, even in mid-sequence.
pub fn Ring.load(image: [u8]) -> Ring fails BadImage {
  claim never allocates

  if image.size != image_size { fail :wrong_size(image.size) }
  if not image.starts_with(magic) { fail :not_a_ring }
  if image.load_le32(checksum_at) != checksum_of(image) { fail :bad_checksum }

  ring = ring_in(image) else fail :inconsistent
  surviving = ring.count_surviving() else fail :inconsistent
  if surviving > ring.logged or not ring.agrees_on_faults() { fail :inconsistent }
  ring
}

fn checksum_of(image: [u8]) -> u32 {
  require image.size == image_size

  crc.crc32(0, image[logged_at..])
}

// Returns none if a field is out of range.
fn ring_in(image: [u8]) -> Ring? {
  require image.size == image_size

  var words = [u16(0); word_count]
  for index in 0..word_count { words[index] = image.load_le16(words_at + 2 * index) }
  (start, size) = (image.load_le16(start_at), image.load_le16(size_at))
  tape = try Tape.restore(words, start, size, image.load_le32(start_time_at))

  var carried = Carried.new()
  if image[carried_count_at] > allowance { return none }
  for slot in 0..Int(image[carried_count_at]) {
    carried.offer(image[carried_codes_at + slot], image.load_le32(carried_times_at + 4 * slot))
  }

  // No real count passes 2^56, and one that did might overflow at a later event.
  logged = try Size.of(image.load_le64(logged_at))
  faults = Faults.restore(image[unresolved_at..carried_codes_at])
  Ring { detector: detector_after(tape), tape, faults, carried, logged }
}

// The detector isn't saved, since the records say all that it knew.
fn detector_after(tape: Tape) -> Detector {
  var detector = Detector.new(), fold_period: Period? = none, awaited = 0
  for item in tape.reader() {
    match item.meaning {
      :header(period, count) => {
        fold_period = if count < max_count { period } else { none }
        awaited = period
      }
      :event(symbol) => {
        // A fold whose header was overwritten can leave a long run at the oldest end. It stays
        // unfolded.
        if detector.observe(symbol) is not :nothing { detector.restart(none) }
        if awaited == 1 { detector.restart(fold_period) }
        if awaited > 0 { awaited -= 1 }
      }
    }
  }

  detector
}

// Returns how many events the ring holds, or none if a header isn't followed by a whole repeat.
fn Ring.count_surviving(self) -> Int? {
  var count = @carried.codes().size, awaited = 0
  for item in @tape.reader() {
    count += item.event_count()
    if item.meaning is :header(period, _) {
      if awaited > 0 { return none }
      awaited = period
    } else if awaited > 0 {
      awaited -= 1
    }
  }

  if awaited == 0 { count } else { none }
}

// Whether each first record that hasn't been cleared is the only one of a fault that's unresolved.
fn Ring.agrees_on_faults(self) -> Bool {
  var begun = Faults.new()
  for code in @carried.codes() {
    if not begun.raise(code) { return false }
  }

  for item in @tape.reader() {
    :event(Symbol { kind, code }) = item.meaning else continue
    if kind is :onset and not begun.raise(code) { return false }
    if kind is :cleared {
      if @carried.codes().has(code) { return false }
      begun.clear(code)
    }
  }

  for code in u8(0)..=255 {
    if begun.is_unresolved(code) and not @is_unresolved(code) { return false }
  }

  true
}
