// Writes the plain version in the old format. It checks the package's reader, so it shares no code
// or constants with it.
import crc
import faultring { Seconds }
import ./model { Logged, Model }

// The words of one record, as core/record.stet describes them.
fn words_for(label: u32, gap: u32, count: u32 = 0) -> List<u16> {
  extras: [(u32, u32); 4] = [
    (0xc000, gap >> 19),
    (0x8000, gap / 32 % 16_384),
    (0xf800, count >> 15),
    (0xf000, count / 16 % 2048),
  ]
  extras.filter(((_, bits)) => bits != 0).map(((tag, bits)) => u16(tag + bits))
    + [u16(label + count % 16 * 32 + gap % 32)]
}

fn event_words(logged: Logged, gap: Seconds) -> List<u16> {
  (kind, code): (u32, u8) = match logged.event {
    :note(code) => (0, code)
    :fault(code) => (if logged.is_first { 1 } else { 2 }, code)
    :cleared(code) => (3, code)
  }

  words_for(kind * 8192 + u32(code) * 32, gap)
}

// What the version before tallies would have saved, if its circle began at `start`.
pub fn old_image_of(model: Model, start: Size) -> [u8; 2048] {
  start_time = model.groups[0].events[0].time
  var words = List<u16>(), time = start_time
  for group in model.groups {
    if group.events.size > 1 {
      count = u32(group.events.size / group.period - 1)
      words += words_for(0xe000 + u32(group.period - 1) * 512, group.events[0].time -% time, count)
      time = group.events[0].time
    }

    for logged in group.events.last_items(group.period) {
      words += event_words(logged, logged.time -% time)
      time = logged.time
    }
  }

  var image = [u8(0); 2048]
  image[..4].copy_from("FHR1")
  image.store_le64(8, u64(model.count))
  image.store_le32(16, start_time)
  image.store_le16(20, u16(start))
  image.store_le16(22, u16(words.size))
  for code, _ in model.firsts { image[24 + code / 8] |= u8(1) << (code % 8) }
  for slot, first in model.carried {
    if first.event is :fault(code) { image[56 + slot] = code }
    image.store_le32(72 + 4 * slot, first.time)
  }

  image[136] = u8(model.carried.size)
  for index, word in words { image.store_le16(192 + 2 * ((start + index) % 928), word) }
  image.store_le32(4, crc.crc32(0, image[8..]))
  image
}
