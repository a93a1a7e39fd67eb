// These images were saved by the version before tallies, so they can't be made again.
import faultring { Entry, Ring, Unresolved }

// Fault 24 at 10, fault 7 at 20 and cleared 7 at 30.
const three_events: [u8] = embed "old_images/three_events.bin"

// Fault 24 at 10, and then for each i from 1 to 921, note (i mod 200) at 10 + i.
const full: [u8] = embed "old_images/full.bin"

test "an old image that fits keeps all its entries" {
  expect Ring.load(three_events).history().entries
    == [:single(:fault(24), 10), :single(:fault(7), 20), :single(:cleared(7), 30)]
}

test "an old image has no tallies, and all that come later are partial" {
  restarts = each(false, true)
  var ring = Ring.load(three_events)
  expect "{ring.history()}".contains(
    "\nFaults seen: at least 2\n  fault 7, no tally\n  fault 24, no tally\nHistory"
  )

  if restarts { ring = Ring.load(ring.save()) }
  ring.log(:fault(24), 40)
  if restarts { ring = Ring.load(ring.save()) }
  ring.log(:fault(8), 50)
  expect ring.tally(8) is some(tally) and tally.first_time() is none
  expect "{Ring.load(ring.save()).history()}".starts_with("""
    Unresolved faults: 2
      fault 24, since day 0 00:00:10
      fault 8, since day 0 00:00:50
    Faults seen: at least 3
      fault 8, at least 1 time in 1 spell, counted from day 0 00:00:50, last day 0 00:00:50
      fault 24, at least 1 time in 1 spell, counted from day 0 00:00:40, last day 0 00:00:40
      fault 7, no tally
    History, oldest first:
    """)
}

test "a full old image loses its oldest notes, and carries its fault" {
  ring = Ring.load(full)
  history = ring.history()
  notes = List.filled_by(921, at => Entry.single(:note(u8((at + 1) % 200)), u32(11 + at)))
  expect ring.logged == 922 and history.overwritten == 921 - 758
  expect history.unresolved == [Unresolved { code: 24, first_time: 10 }]
  expect history.entries[0] == :carried(24, 10) and history.entries[1..] == notes.last_items(758)
  expect "{history}".ends_with("\n  day 0 00:15:31  note 121")
  expect Ring.load(ring.save()).history() == history
}

test "an old image with any one bit flipped is refused" {
  var image = copy full
  for bit in 0..8 * 2048 {
    image[bit / 8] ^= u8(1) << (bit % 8)
    expect Ring.load(image) fails :not_a_ring | :bad_checksum
    image[bit / 8] ^= u8(1) << (bit % 8)
  }
}

test "the first save over an old image is refused if it's cut off, from either end" {
  old_image = each(three_events, full)
  new_image = Ring.load(old_image).save()
  for cut in 0..2048 {
    for torn in [new_image[..cut] + old_image[cut..], old_image[..cut] + new_image[cut..]] {
      if torn == old_image or torn == new_image[..] { continue }
      if torn[4..] == old_image[4..] or torn[4..] == new_image[4..] {
        expect Ring.load(torn) fails :inconsistent  // One's magic is on the other's contents.
      } else {
        expect Ring.load(torn) fails :bad_checksum
      }
    }
  }
}
