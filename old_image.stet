// Opens an image from before there were tallies. Up to `carried_count_at` it's laid out as a new
// one is. Then come 55 zeros, and a longer tape.

part of faultring

const old_magic = "FHR1"
const old_version = 0
const old_word_count = 928

pub spec fn is_intact_and_old(image: [u8]) -> Bool {
  image.size == image_size
    and image.starts_with(old_magic)
    and image[version_at] == old_version
    and image.load_le32(checksum_at) == checksum_of(image)
}

fn upgraded(saved: Records<old_word_count>) -> Ring {
  // This is done on the long tape, since whether a record is carried depends on all that follow it.
  var long_tape = saved.tape, carried = saved.carried
  carrying.overwrite_oldest(edit long_tape, edit carried)

  tape = long_tape.shortened()
  Ring {
    detector: detector_after(tape),
    tape,
    faults: saved.faults,
    carried,
    tallies: tallies_after(saved),
    logged: saved.logged,
  }
}

// Nothing is tallied, but each fault that the image shows has been seen, even if its records are
// about to be overwritten. A clearing doesn't show one, as it doesn't in a new ring.
fn tallies_after(saved: Records<old_word_count>) -> Tallies {
  var found = Tallies.new(is_past_known: false)
  for number in 0..256 {
    code = u8(number)
    if saved.faults.is_unresolved(code)
        or saved.tape.has_event(Symbol { kind: :onset, code })
        or saved.tape.has_event(Symbol { kind: :recurrence, code }) {
      found.miss(code)
    }
  }

  found
}
