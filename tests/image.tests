// Saving and loading a ring, and refusing an image that's damaged or forged.
import crc
import faultring { BadImage, History, Ring, Tally }
import random
import ./support/damage { expect_any_flipped_bit_is_refused }
import ./support/workload { generate, log_all, noise, ring_after }

fn mend_checksum(edit image: [u8]) { image.store_le32(4, crc.crc32(0, image[8..])) }

// Fault 9 is carried from time 77, and the words begin just before the circle joins, at time 1000.
fn image_by_hand(words: [u16], is_old: Bool = false) -> [u8; 2048] {
  (words_at, count) = if is_old { (192, 928) } else { (520, 764) }
  var image = [u8(0); 2048]
  image[..4].copy_from(if is_old { "FHR1" } else { "FHR2" })
  image.store_le64(8, 5000)
  image.store_le32(16, 1000)
  image.store_le16(20, u16(count - 1))
  image.store_le16(22, u16(words.size))
  image[25] = 0b10
  image[56] = 9
  image.store_le32(72, 77)
  image[136] = 1
  image[137] = if is_old { 0 } else { 2 }
  for index, word in words {
    image.store_le16(words_at + 2 * ((count - 1 + index) % count), word)
  }

  mend_checksum(edit image)
  image
}

test "the saved format, worked by hand" {
  words: List<u16> = [0b1110_001_0101_00011, 0x8002, 0b0_10_00001001_00000, 0b0_00_00000100_00001]
  is_old = each(false, true)
  image = image_by_hand(words, is_old)
  ring = Ring.load(image)
  expect is_old or ring.save() == image
  expect ring.history().overwritten == 5000 - 13
  expect ring.history().entries == [
    :carried(9, 77),
    :folded(faultring.Fold {
      sequence: [:fault(9), :note(4)],
      repeats: 6,
      first_time: 1003,
      last_time: 1068,
    }),
  ]
}

// Fault 9 has a tally, and fault 10 a later one that's partial. Fault 11 was seen, and has none.
fn tallies_by_hand() -> [u8; 2048] {
  var image = image_by_hand([])
  image[138] = 2
  image[139] = 1
  image[141] = 0b1100
  image[172..174].copy_from([9, 10])
  image[188..190].copy_from([1, 0])
  for index, number in [u32(300), 2, 50, 90, 1, 1, 95, 95] {
    image.store_le32(204 + 4 * index, number)
  }

  mend_checksum(edit image)
  image
}

test "the saved tallies, worked by hand" {
  ring = Ring.load(tallies_by_hand())
  expect ring.save() == tallies_by_hand()
  expect ring.tally(9)
    == Tally { code: 9, count: 300, spells: 2, counted_from: 50, last_time: 90, is_partial: false }
  expect ring.tally(10)
    == Tally { code: 10, count: 1, spells: 1, counted_from: 95, last_time: 95, is_partial: true }
  expect ring.tally(11) is none
}

test "impossible tallies are refused" {
  cases: List<(Int, u8)> = [
    (138, 17),  // more tallies than places
    (139, 2),   // a past that's neither known nor unknown
    (173, 9),   // two tallies of one fault
    (188, 0),   // two tallies that are both the latest
    (188, 2),   // a tally that's older than two others
    (224, 0),   // no spells
    (224, 2),   // more spells than occurrences
  ]

  for (at, byte) in cases {
    var image = tallies_by_hand()
    image[at] = byte
    mend_checksum(edit image)
    expect Ring.load(image) fails :inconsistent
  }
}

test "a tally that would pass its limit is partial, even after a save" {
  var image = tallies_by_hand()
  image.store_le32(204, 0xffff_ffff)
  mend_checksum(edit image)
  var ring = Ring.load(image)
  expect ring.tally(9)?.is_partial == false
  ring.log(:fault(9), 2000)
  expect Ring.load(ring.save()).tally(9) == Tally {
    code: 9,
    count: 0xffff_ffff,
    spells: 2,
    counted_from: 50,
    last_time: 2000,
    is_partial: true,
  }
}

fn count_changed(before: [u8; 2048], after: [u8; 2048]) -> Int {
  List.filled_by(2048, at => Int(before[at] != after[at])).sum()
}

test "a fault that comes again changes few bytes of the image" {
  var ring = Ring.new()
  for code in u8(0)..16 { ring.log(:fault(code), 1000 * u32(code)) }
  before = ring.save()
  ring.log(:fault(0), 15_001)
  after = ring.save()

  // Those are the checksum, the two totals, one word, the ages, and the tally's count and time.
  expect count_changed(before, after) <= 4 + 2 + 2 + 16 + 3
}

test "a repair changes few bytes of the image, whichever place it frees" {
  var ring = Ring.new()
  for code in u8(0)..16 { ring.log(:fault(code), 0x0101_0101 * u32(code)) }
  (fault, time) = (u8(each(0..16)), u32(0x1000_0000))
  ring.log(:cleared(fault), time)
  before = ring.save()
  expect ring.record_repair(fault, 200, time)
  after = ring.save()

  // Those are the checksum, the three totals, one word, a fault's bit, the ages, and the code and
  // times of the one tally that moves.
  expect count_changed(before, after) <= 4 + 3 + 2 + 1 + 15 + 9
}

test "five bytes change in nearly every save, so writing only the changes saves no wear" {
  var ring = Ring.new(), places = [ring.save(); 2], changes = [0; 2048]
  for index, step in noise(2000, from: 0) {
    ring.log(step.event, step.time)
    image = ring.save()
    for at, byte in image { changes[at] += Int(byte != places[index % 2][at]) }
    places[index % 2] = image
  }

  // Those are the checksum, and the low byte of `logged`.
  expect List.filled_by(2048, at => at).filter(at => 100 * changes[at] > 99 * 2000)
    == [4, 5, 6, 7, 8]
}

test "saving and loading changes nothing that happens afterward" (seed: u64) {
  set_time_limit(120s)
  var steady = Ring.new(), restarted = Ring.load(Ring.new().save())
  for index, step in generate(seed, 2500) {
    steady.log(step.event, step.time)
    restarted.log(step.event, step.time)
    if index % 17 == 0 {
      expect restarted.save() == steady.save()
      restarted = Ring.load(restarted.save())
    }
  }

  expect restarted.history() == steady.history()
}

test "a ring loads when an overwritten header has left a long run unfolded" {
  var ring = Ring.new()
  for code in ("baaaaaaa".repeat(3) + "aaaaaa").bytes { ring.log(:note(code), 0) }
  log_all(edit ring, noise(758 - 14, from: 0, gap: 0))
  expect ring.history().entries[1..14].all(entry => entry == :single(:note('a'), 0))
  expect Ring.load(ring.save()).history() == ring.history()
}

test "blank memory and the wrong size are refused" {
  expect Ring.load([u8(each(0, 0xff)); 2048]) fails :not_a_ring
  expect Ring.load(Ring.new().save()[1..]) fails :wrong_size(2047)
  expect "{BadImage.wrong_size(2047)}" == "the image has 2047 bytes, and a saved ring has 2048"
}

test "any one flipped bit is refused" {
  expect_any_flipped_bit_is_refused(ring_after(generate(1, 3000)).save())
}

test "a save that's cut off partway is refused" {
  (before, after) = (ring_after(generate(1, 3000)).save(), ring_after(generate(1, 4000)).save())
  for written in 0..2048 {
    torn = after[..written] + before[written..]
    if torn != before[..] and torn != after[..] { expect Ring.load(torn) fails :bad_checksum }
  }
}

test "impossible records are refused" {
  is_old = each(false, true)
  too_many = if is_old { 923 } else { 759 }
  cases: List<List<u16>> = [
    [0x8001],                     // a gap with no event
    [0x8001, 0x8001, 0],          // the same part of a gap twice
    [0xf001, 0],                  // an event with a count
    [0xf001, 0x8001, 0xe020, 0],  // a count before a gap
    [0xe000, 0],                  // a header with no count
    [0xe220, 0],                  // half of a repeat
    [0xe020, 0xe020, 0],          // a fold inside a fold
    [0xffff, 0xe020, 0],          // more events than were ever logged
    [0b0_01_00001001_00000],      // a second first record of the carried fault
    [0b0_11_00001001_00000],      // the clearing of the carried fault
    [0b0_01_00000001_00000],      // the first record of a fault that isn't unresolved
    List.filled(too_many, 0),     // no room for the next event
  ]

  for words in cases {
    expect Ring.load(image_by_hand(words, is_old)) fails :inconsistent
    expect History.read(image_by_hand(words, is_old)) fails :inconsistent
  }
}

test "fields that are out of range are refused" {
  var image = image_by_hand([], is_old: each(false, true))
  image[each(15, 21, 23, 136)] = 17
  mend_checksum(edit image)
  expect Ring.load(image) fails :inconsistent
}

test "a forged image is refused, or else gives a ring that works" (seed: u64) {
  set_time_limit(120s)
  var rng = random.new(seed)
  original = ring_after(generate(seed, 1 << rng.below(13))).save()
  later = generate(seed, 300)
  for _ in 0..30 {
    var image = copy original
    for _ in 0..=rng.below(4) {
      image[8 + rng.below(1 + rng.below(2040))] = u8(rng.below(256))
    }

    mend_checksum(edit image)
    var ring = Ring.load(image) catch :inconsistent { continue }
    expect ring.history().overwritten >= 0
    log_all(edit ring, later)
    expect Ring.load(ring.save()).history() == ring.history()
  }
}
