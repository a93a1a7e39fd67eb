// Writes a ring as an image, always of the current version.

part of faultring

pub fn Ring.save(self) -> [u8; image_size] {
  claim never panics
  claim never allocates
  claim is_intact(result) and @is_saved_in(result)

  var image = [u8(0); image_size]
  image[..checksum_at].copy_from(magic)
  image.store_le64(logged_at, u64(@logged))
  image.store_le32(start_time_at, @journal.tape.start_time)
  image.store_le16(start_at, u16(@journal.tape.start))
  image.store_le16(size_at, u16(@journal.tape.size))
  image[unresolved_at..carried_codes_at].copy_from(@journal.faults.unresolved)
  store_carried(edit image, @journal.carried)
  image[version_at] = version
  store_tallies(edit image, @tallies)
  store_words(edit image, @journal.tape.words)
  image.store_le32(checksum_at, checksum_of(image))
  image
}

fn store_carried(edit image: [u8; image_size], carried: Carried) {
  claim has_carried(image, carried)
  claim every at in 0..carried_codes_at { image[at] == old image[at] }

  for slot, time in carried.times() {
    invariant every done in 0..slot {
      image.load_le32(carried_times_at + 4 * done) == carried.times()[done]
    }

    image.store_le32(carried_times_at + 4 * slot, time)
  }

  image[carried_codes_at..carried_codes_at + carried.codes().size].copy_from(carried.codes())
  image[carried_count_at] = u8(carried.codes().size)
}

fn store_tallies(edit image: [u8; image_size], tallies: Tallies) {
  claim has_tallies(image, tallies)
  claim every at in 0..tally_count_at { image[at] == old image[at] }

  for place, counts in tallies.counts {
    at = tally_counts_at + 16 * place
    image.store_le32(at, counts.count)
    image.store_le32(at + 4, counts.spells)
    image.store_le32(at + 8, counts.counted_from)
    image.store_le32(at + 12, counts.last_time)
  }

  image[tally_count_at] = tallies.size
  image[past_known_at] = u8(tallies.is_past_known)
  image[missed_at..tally_codes_at].copy_from(tallies.missed)
  image[tally_codes_at..tally_ages_at].copy_from(tallies.codes)
  image[tally_ages_at..tally_counts_at].copy_from(tallies.ages)
}

fn store_words(edit image: [u8; image_size], words: [u16; word_count]) {
  claim has_words(image, words)
  claim every at in 0..words_at<word_count>() { image[at] == old image[at] }

  for index, word in words { image.store_le16(words_at<word_count>() + 2 * index, word) }
}
