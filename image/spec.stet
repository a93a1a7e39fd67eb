// What it means for an image to be intact and to hold a ring. Saving and loading are proved against
// these terms.

part of faultring

pub spec fn is_intact(image: [u8]) -> Bool {
  image.size == image_size
    and image.starts_with(magic)
    and image[version_at] == version
    and image.load_le32(checksum_at) == checksum_of(image)
}

pub spec fn is_intact_and_old(image: [u8]) -> Bool {
  image.size == image_size
    and image.starts_with(old_magic)
    and image[version_at] == old_version
    and image.load_le32(checksum_at) == checksum_of(image)
}

pub spec fn Ring.is_saved_in(self, image: [u8]) -> Bool {
  @records().are_saved_in(image) and has_tallies(image, @tallies)
}

spec fn Records.are_saved_in(self, image: [u8]) -> Bool {
  image.size == image_size
    and image.load_le64(logged_at) == @logged
    and image.load_le32(start_time_at) == @tape.start_time
    and image.load_le16(start_at) == @tape.start
    and image.load_le16(size_at) == @tape.size
    and image[unresolved_at..carried_codes_at] == @faults.unresolved
    and has_carried(image, @carried)
    and has_words(image, @tape.words)
}

spec fn has_carried(image: [u8], carried: Carried) -> Bool {
  image.size == image_size
    and image[carried_count_at] == carried.codes().size
    and every slot in 0..carried.codes().size {
      image[carried_codes_at + slot] == carried.codes()[slot]
        and image.load_le32(carried_times_at + 4 * slot) == carried.times()[slot]
    }
}

spec fn has_tallies(image: [u8], tallies: Tallies) -> Bool {
  image.size == image_size
    and image[tally_count_at] == tallies.size
    and image[past_known_at] == u8(tallies.is_past_known)
    and image[missed_at..tally_codes_at] == tallies.missed
    and image[tally_codes_at..tally_ages_at] == tallies.codes
    and image[tally_ages_at..tally_counts_at] == tallies.ages
    and every place in 0..place_count { counts_in(image, place) == tallies.counts[place] }
}

spec fn has_words<n>(image: [u8], words: [u16; n]) -> Bool {
  image.size == image_size
    and every index in 0..n { image.load_le16(words_at<n>() + 2 * index) == words[index] }
}
