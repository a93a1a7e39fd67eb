// What it means for an image to be intact and to hold a ring. Saving and loading are proved against
// these terms.

part of faultring

pub spec fn is_intact(image: [u8]) -> Bool {
  image.size == image_size
    and image.starts_with(magic)
    and image[version_at] == version
    and image.load_le32(checksum_at) == checksum_of(image)
}

pub spec fn is_intact_and_old(image: [u8]) -> Bool {
  image.size == image_size
    and image.starts_with(old_magic)
    and image[version_at] == old_version
    and image.load_le32(checksum_at) == checksum_of(image)
}

pub spec fn Ring.is_saved_in(self, image: [u8]) -> Bool {
  has_journal(image, @journal)
    and image.load_le64(logged_at) == @logged
    and has_tallies(image, @tallies)
}

spec fn OldRing.is_saved_in(self, image: [u8]) -> Bool {
  has_journal(image, @journal) and image.load_le64(logged_at) == @logged
}

spec fn has_journal<n>(image: [u8], journal: Journal<n>) -> Bool {
  image.size == image_size
    and image.load_le32(start_time_at) == journal.tape.start_time
    and image.load_le16(start_at) == journal.tape.start
    and image.load_le16(size_at) == journal.tape.size
    and image[unresolved_at..carried_codes_at] == journal.faults.unresolved
    and has_carried(image, journal.carried)
    and has_words(image, journal.tape.words)
}

spec fn has_carried(image: [u8], carried: Carried) -> Bool {
  image.size == image_size
    and image[carried_count_at] == carried.codes().size
    and every slot in 0..carried.codes().size {
      image[carried_codes_at + slot] == carried.codes()[slot]
        and image.load_le32(carried_times_at + 4 * slot) == carried.times()[slot]
    }
}

spec fn has_tallies(image: [u8], tallies: Tallies) -> Bool {
  image.size == image_size
    and image[tally_count_at] == tallies.size
    and image[past_known_at] == u8(tallies.is_past_known)
    and image[missed_at..tally_codes_at] == tallies.missed
    and image[tally_codes_at..tally_ages_at] == tallies.codes
    and image[tally_ages_at..tally_counts_at] == tallies.ages
    and every place in 0..place_count { counts_in(image, place) == tallies.counts[place] }
}

spec fn has_words<n>(image: [u8], words: [u16; n]) -> Bool {
  image.size == image_size
    and every index in 0..n { image.load_le16(words_at<n>() + 2 * index) == words[index] }
}

// This leaves out the detector, and whatever is in a slot that's free.
pub spec fn Ring.has_contents_of(self, other: Ring) -> Bool {
  @journal.is_same_as(other.journal)
    and @logged == other.logged
    and identical(@tallies, other.tallies)
}

pub proof fn contents_say_all(ring: Ring, other: Ring) {
  require ring.has_contents_of(other)
  claim ring.history().entries == other.history().entries
  claim every code: u8 {
    ring.first_time(code) == other.first_time(code)
      and ring.is_unresolved(code) == other.is_unresolved(code)
      and ring.tally(code) == other.tally(code)
      and ring.has_seen(code) == other.has_seen(code)
  }

  claim every log: List<Logged> { ring.has_logged(log) == other.has_logged(log) }
}
