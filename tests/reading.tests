// A technician reads an image. Those in old_images were saved by the version before tallies.
import faultring { Entry, History, Ring, Unresolved }

// Fault 24 at 10, notes 1 and 2 in turn 100,000 times from 100, cleared 24, and 800 notes.
const cleared_cause: [u8] = embed "old_images/cleared_cause.bin"

// Faults 1 to 17 at times 1 to 17, and then 800 notes from 100, or 2,000.
const seventeen_faults: [u8] = embed "old_images/seventeen_faults.bin"
const seventeen_overwritten: [u8] = embed "old_images/seventeen_overwritten.bin"

fn notes(count: Size, from: u32) -> List<Entry> {
  List.filled_by(count, i => Entry.single(:note(u8(i % 200)), from + u32(i)))
}

test "reading an old image shows an original cause that loading has no room for" {
  history = History.read(cleared_cause)
  expect history.entries.size == 803 and history.overwritten == 0
  expect history.entries[3..] == notes(800, from: 200_101)
  expect "{history}".starts_with("""
    Unresolved faults: 0
    Faults seen: at least 1
      fault 24, no tally
    History, oldest first:
      day 0 00:00:10  fault 24
      day 0 00:01:40  100,000 x [note 1, note 2] until day 2 07:34:59
      day 2 07:35:00  cleared 24
      day 2 07:35:01  note 0
    """)

  expect Ring.load(cleared_cause).history().overwritten == 200_044
}

test "reading an old image gives a first record that loading has no slot for" {
  history = History.read(seventeen_faults)
  codes = List.filled_by(17, at => u8(at + 1))
  expect history == History {
    entries: codes.map(code => Entry.single(:fault(code), code)) + notes(800, from: 100),
    overwritten: 0,
    unresolved: codes.map(code => Unresolved { code, first_time: u32(code) }),
    untallied: codes,
    is_past_known: false,
  }

  expect "{history}".contains(
    "\n  fault 17, since day 0 00:00:17\nFaults seen: at least 17\n  fault 1, no tally\n"
  )
}

test "reading an old image reports just what the old version had overwritten" {
  history = History.read(seventeen_overwritten)
  expect history.entries[..16] == List.filled_by(16, at => Entry.carried(u8(at + 1), u32(at + 1)))
  expect history.entries[16..] == notes(2000, from: 100).last_items(922)
  expect history.unresolved.last() == Unresolved { code: 17, first_time: none }
  expect "{history}".contains(
    "\n  (1,079 events overwritten up to here)\n  day 0 00:19:38  note 78\n"
  )
}

test "reading refuses what loading refuses, for the same reason" {
  var damaged = copy cleared_cause
  damaged[2047] ^= 1
  expect History.read(cleared_cause[1..]) fails :wrong_size(2047)
  expect History.read([u8(each(0, 0xff)); 2048]) fails :not_a_ring
  expect History.read(damaged) fails :bad_checksum
  expect Ring.load(damaged) fails :bad_checksum
}
