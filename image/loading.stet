// Checks an image, and loads the ring that was saved in it.

part of faultring

pub type BadImage = wrong_size(Size) | not_a_ring | bad_checksum | inconsistent

BadImage is Shown {
  fn text(self) -> Text {
    match self {
      :wrong_size(size) => "the image has {size} bytes, and a saved ring has {image_size}"
      :not_a_ring => "the image is blank, or isn't a saved ring of this version"
      :bad_checksum => "the image is damaged, or was only partly written"
      :inconsistent => "the image's checksum is right, but its contents are impossible"
    }
  }
}

// Returns the ring that was saved, which carries on just as it would have, even in mid-sequence.
// It also opens an image from before there were tallies, as image/old.stet describes.
pub fn Ring.load(image: [u8]) -> Ring fails BadImage {
  claim never panics
  claim never allocates
  claim terminates
  claim if succeeds {
    ((is_intact(image) and result.is_saved_in(image)) or is_intact_and_old(image))
      and result.logged <= max_logged
  }

  claim every saved: Ring {
    if is_intact(image) and saved.is_saved_in(image) and saved.logged <= max_logged {
      succeeds and result.has_contents_of(saved)
    }
  }

  // An old image opens too, and what was true of its records stays true.
  claim every saved: OldRing {
    if is_intact_and_old(image) and saved.is_saved_in(image) and saved.logged <= max_logged {
      succeeds and result.comes_from(saved) and every log: List<Logged> {
        if saved.has_logged(log) { result.has_logged(log) }
      }
    }
  }

  match parse(image) {
    :current(ring) => ring
    :old_version(ring) => ring.upgraded()
  }
}

// What an image holds, by the version that saved it.
type Saved = current(Ring) | old_version(OldRing)

// Every image is checked here, whether it's being loaded or read. Without `inline`, an appliance's
// start-up outgrows its figure for the stack.
inline fn parse(image: [u8]) -> Saved fails BadImage {
  if image.size != image_size { fail :wrong_size(image.size) }
  is_old = image.starts_with(old_magic)
  if not is_old and not image.starts_with(magic) { fail :not_a_ring }
  if image.load_le32(checksum_at) != checksum_of(image) { fail :bad_checksum }
  if image[version_at] != if is_old { old_version } else { version } { fail :inconsistent }

  if is_old {
    :old_version(old_ring_in(image) else fail :inconsistent)
  } else {
    :current(ring_in(image) else fail :inconsistent)
  }
}

// Returns none if a field is out of range, or the fields contradict each other.
fn ring_in(image: [u8]) -> Ring? {
  require image.size == image_size
  claim if result is some(ring) { ring.is_saved_in(image) and ring.logged <= max_logged }
  claim every saved: Ring {
    if saved.is_saved_in(image) and saved.logged <= max_logged {
      result is some(ring) and ring.has_contents_of(saved)
    }
  }

  (journal, logged) = try journal_in<word_count>(image)
  Ring {
    detector: folding.detector_after(journal.tape),
    journal,
    tallies: try tallies_in(image),
    logged,
  }
}

fn old_ring_in(image: [u8]) -> OldRing? {
  require image.size == image_size
  claim if result is some(ring) { ring.is_saved_in(image) and ring.logged <= max_logged }
  claim every saved: OldRing {
    if saved.is_saved_in(image) and saved.logged <= max_logged {
      result is some(ring) and ring.journal.is_same_as(saved.journal)
    }
  }

  (journal, logged) = try journal_in<old_word_count>(image)
  OldRing { journal, logged }
}

// Returns what both versions save, which is a journal and how many events were ever logged.
fn journal_in<n>(image: [u8]) -> (Journal<n>, Int)? {
  require image.size == image_size
  claim if result is some((journal, logged)) {
    has_journal(image, journal)
      and logged == image.load_le64(logged_at)
      and journal.surviving_count() <= logged <= max_logged
  }

  claim every saved: Journal<n> {
    if has_journal(image, saved)
        and saved.surviving_count() <= image.load_le64(logged_at) <= max_logged {
      result is some((journal, _)) and journal.is_same_as(saved)
    }
  }

  (start, size) = (image.load_le16(start_at), image.load_le16(size_at))
  tape = try Tape.restore(words_in<n>(image), start, size, image.load_le32(start_time_at))
  carried = try carried_in(image)

  // A Size goes up to 2^56. No real count passes that, and one that did might overflow later.
  logged = try Size.of(image.load_le64(logged_at))
  faults = Faults.restore(image[unresolved_at..carried_codes_at])
  surviving = carried.codes().size + try tape.count_events()
  if surviving > logged or not carrying.agree_on_faults(faults, carried, tape) { return none }
  (Journal { tape, faults, carried }, logged)
}

fn words_in<n>(image: [u8]) -> [u16; n] {
  require image.size == image_size
  claim has_words(image, result)
  claim every saved: Journal<n> {
    if has_words(image, saved.tape.words) { result == saved.tape.words }
  }

  var words = [u16(0); n]
  for index in 0..n { words[index] = image.load_le16(words_at<n>() + 2 * index) }
  words
}

fn carried_in(image: [u8]) -> Carried? {
  require image.size == image_size
  claim (result is none) == (image[carried_count_at] > allowance)
  claim if result is some(carried) { has_carried(image, carried) }

  if image[carried_count_at] > allowance { return none }
  var carried = Carried.new()
  for slot in 0..Int(image[carried_count_at]) {
    carried.offer(image[carried_codes_at + slot], image.load_le32(carried_times_at + 4 * slot))
  }

  carried
}

fn tallies_in(image: [u8]) -> Tallies? {
  require image.size == image_size
  claim if result is some(found) { found.is_valid() and has_tallies(image, found) }
  claim every saved: Tallies {
    if saved.is_valid() and has_tallies(image, saved) {
      result is some(found) and identical(found, saved)
    }
  }

  if image[past_known_at] > 1 { return none }
  var counts = [Counts {}; place_count]
  for place in 0..place_count { counts[place] = counts_in(image, place) }
  Tallies.restore(
    codes: bytes_at<place_count>(image, tally_codes_at),
    counts: counts,
    ages: bytes_at<place_count>(image, tally_ages_at),
    missed: bytes_at<32>(image, missed_at),
    size: image[tally_count_at],
    is_past_known: image[past_known_at] == 1,
  )
}

fn bytes_at<n>(image: [u8], at: Size) -> [u8; n] {
  require at + n <= image.size

  var bytes = [u8(0); n]
  bytes.copy_from(image[at..at + n])
  bytes
}

fn counts_in(image: [u8], place: Size) -> Counts {
  require image.size == image_size, place < place_count

  at = tally_counts_at + 16 * place
  Counts {
    count: image.load_le32(at),
    spells: image.load_le32(at + 4),
    counted_from: image.load_le32(at + 8),
    last_time: image.load_le32(at + 12),
  }
}
