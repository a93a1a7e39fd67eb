// Where each field of a saved ring is, among its 2,048 bytes. Numbers are little-endian.
//
// The words keep their places in the circle, and the tallies keep theirs, so an event changes few
// bytes of the image. Writing only those is quicker, but it doesn't make an EEPROM last longer,
// since the checksum and the low byte of `logged` change in nearly every save.

part of faultring

pub const image_size = 2048

const magic = "FHR2"
const checksum_at = 4         // a u32, the CRC-32 of everything after it
const logged_at = 8           // a u64
const start_time_at = 16      // a u32, the time that the oldest record's gap counts from
const start_at = 20           // a u16, the index of the oldest word
const size_at = 22            // a u16, how many words are in use
const unresolved_at = 24      // 32 bytes, with a bit for each fault, lowest first
const carried_codes_at = 56   // 16 bytes, oldest first
const carried_times_at = 72   // 16 u32s
const carried_count_at = 136  // a byte
const version_at = 137        // a byte
const tally_count_at = 138    // a byte
const past_known_at = 139     // a byte, which is 0 if the ring came from an old image, and else 1
const missed_at = 140         // 32 bytes, with a bit for each fault, as core/tallies.stet describes
const tally_codes_at = 172    // 16 bytes
const tally_ages_at = 188     // 16 bytes
const tally_counts_at = 204   // 4 u32s for each of 16 Counts, and then 60 bytes that are unused

// The image ends with the tape's n words, which are u16s as core/record.stet describes them.
fn words_at<n>() -> Size { image_size - 2 * n }

// The checksum doesn't cover the magic. Without this, a save that was cut off just after it would
// pass an old image off as a new one.
const version = 2

// An image from before there were tallies is laid out the same up to `carried_count_at`. Then come
// 55 zeros, and a longer tape.
const old_magic = "FHR1"
const old_version = 0
const old_word_count = 928

fn checksum_of(image: [u8]) -> u32 {
  require image.size == image_size

  crc.crc32(0, image[logged_at..])
}
