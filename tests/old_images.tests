// Images from before there were tallies still load, and a technician can read all that they hold.
import faultring { Entry, Event, History, Ring, Seconds, Unresolved }
import random
import ./support/damage { expect_any_flipped_bit_is_refused }
import ./support/model { Model }
import ./support/old_writer { old_image_of }
import ./support/pair { Pair }
import ./support/real_images {
  cleared_cause, full, seventeen_faults, seventeen_overwritten, three_events,
}
import ./support/workload { generate, noise }

fn noise_entries(count: Size, from: Seconds) -> List<Entry> {
  noise(count, from).map(step => Entry.single(step.event, step.time))
}

test "an old image that fits keeps all its entries" {
  expect Ring.load(three_events).history().entries
    == [:single(:fault(24), 10), :single(:fault(7), 20), :single(:cleared(7), 30)]
}

test "an old image has no tallies, and all that come later are partial" {
  restarts = each(false, true)
  var ring = Ring.load(three_events)
  expect "{ring.history()}".contains(
    "\nFaults seen: at least 2\n  fault 7, no tally\n  fault 24, no tally\nHistory"
  )

  if restarts { ring = Ring.load(ring.save()) }
  ring.log(:fault(24), 40)
  if restarts { ring = Ring.load(ring.save()) }
  ring.log(:fault(8), 50)
  expect ring.tally(8) is some(tally) and tally.first_time() is none
  expect "{Ring.load(ring.save()).history()}".starts_with("""
    Unresolved faults: 2
      fault 24, since day 0 00:00:10
      fault 8, since day 0 00:00:50
    Faults seen: at least 3
      fault 8, at least 1 time in 1 spell, counted from day 0 00:00:50, last day 0 00:00:50
      fault 24, at least 1 time in 1 spell, counted from day 0 00:00:40, last day 0 00:00:40
      fault 7, no tally
    History, oldest first:
    """)
}

test "a full old image loses its oldest notes, and carries its fault" {
  ring = Ring.load(full)
  history = ring.history()
  notes = noise_entries(922, from: 10)[1..]
  expect ring.logged == 922 and history.overwritten == 921 - 758
  expect history.unresolved == [Unresolved { code: 24, first_time: 10 }]
  expect history.entries[0] == :carried(24, 10) and history.entries[1..] == notes.last_items(758)
  expect "{history}".ends_with("\n  day 0 00:15:31  note 121")
  expect Ring.load(ring.save()).history() == history
}

test "an old image with any one bit flipped is refused" { expect_any_flipped_bit_is_refused(full) }

test "the first save over an old image is refused if it's cut off, from either end" {
  old_image = each(three_events, full)
  new_image = Ring.load(old_image).save()
  for cut in 0..2048 {
    for torn in [new_image[..cut] + old_image[cut..], old_image[..cut] + new_image[cut..]] {
      if torn == old_image or torn == new_image[..] { continue }
      if torn[4..] == old_image[4..] or torn[4..] == new_image[4..] {
        expect Ring.load(torn) fails :inconsistent  // One's magic is on the other's contents.
      } else {
        expect Ring.load(torn) fails :bad_checksum
      }
    }
  }
}

test "an old image opens as the plain version does, and goes on like it" (seed: u64) {
  set_time_limit(120s)
  var rng = random.new(seed), model = Model { room: 922 }
  run = generate(seed, 5000)
  update_at = 1 + rng.below([500, 4000, 4000][rng.below(3)])
  model.log_all(run[..update_at])

  var pair = Pair { ring: Ring.load(old_image_of(model, start: rng.below(928))), model }
  pair.model.update_firmware()
  for index, step in run[update_at..] {
    if index % 100 == 0 {
      pair.expect_same_history()
      pair.restart()
    }

    pair.log(step.event, step.time)
  }

  pair.expect_same_history()
}

test "an old record that's cleared at the very end takes no slot from those after it" {
  var model = Model { room: 922 }
  for code in u8(0)..17 { model.log(:fault(code), code) }
  model.log_all(noise(904, from: 20, gap: 0))
  model.log(:cleared(0), 20)
  expect Ring.load(old_image_of(model, start: 900)).history().entries[..16]
    == List.filled_by(16, slot => Entry.carried(u8(slot + 1), u32(slot + 1)))
}

test "a fault is seen if an old image has it at all, and a clearing alone doesn't count" {
  var model = Model { room: 922 }
  model.log(:fault(1), 0)  // This is overwritten before the save.
  model.log(:fault(2), 0)  // So is this, which leaves only its second occurrence.
  for event in [Event.fault(2), :cleared(2), :cleared(1), :fault(3), :cleared(3)] {
    model.log(event, 0)
  }

  model.log_all(noise(917, from: 20, gap: 0))

  history = Ring.load(old_image_of(model, start: 0)).history()
  expect history.entries.all(entry => entry is :single(:note(_), _)) and history.untallied == [2, 3]
}

test "reading an old image shows an original cause that loading has no room for" {
  history = History.read(cleared_cause)
  expect history.entries.size == 803 and history.overwritten == 0
  expect history.entries[3..] == noise_entries(800, from: 200_101)
  expect "{history}".starts_with("""
    Unresolved faults: 0
    Faults seen: at least 1
      fault 24, no tally
    History, oldest first:
      day 0 00:00:10  fault 24
      day 0 00:01:40  100,000 x [note 1, note 2] until day 2 07:34:59
      day 2 07:35:00  cleared 24
      day 2 07:35:01  note 0
    """)

  expect Ring.load(cleared_cause).history().overwritten == 200_044
}

test "reading an old image gives a first record that loading has no slot for" {
  history = History.read(seventeen_faults)
  codes = List.filled_by(17, at => u8(at + 1))
  expect history == History {
    entries: codes.map(code => Entry.single(:fault(code), code)) + noise_entries(800, from: 100),
    overwritten: 0,
    unresolved: codes.map(code => Unresolved { code, first_time: u32(code) }),
    untallied: codes,
    is_past_known: false,
  }

  expect "{history}".contains(
    "\n  fault 17, since day 0 00:00:17\nFaults seen: at least 17\n  fault 1, no tally\n"
  )
}

test "reading an old image reports just what the old version had overwritten" {
  history = History.read(seventeen_overwritten)
  expect history.entries[..16] == List.filled_by(16, at => Entry.carried(u8(at + 1), u32(at + 1)))
  expect history.entries[16..] == noise_entries(2000, from: 100).last_items(922)
  expect history.unresolved.last() == Unresolved { code: 17, first_time: none }
  expect "{history}".contains(
    "\n  (1,079 events overwritten up to here)\n  day 0 00:19:38  note 78\n"
  )
}

test "reading refuses what loading refuses, for the same reason" {
  var damaged = copy cleared_cause
  damaged[2047] ^= 1
  expect History.read(cleared_cause[1..]) fails :wrong_size(2047)
  expect History.read([u8(each(0, 0xff)); 2048]) fails :not_a_ring
  expect History.read(damaged) fails :bad_checksum
  expect Ring.load(damaged) fails :bad_checksum
}

test "reading an image of either version shows every record that was saved in it" (seed: u64) {
  set_time_limit(120s)
  var rng = random.new(seed), pair = Pair.new(), old_model = Model { room: 922 }
  for index, step in generate(seed, 4000) {
    pair.log(step.event, step.time)
    old_model.log(step.event, step.time)
    if index % 400 != 0 { continue }

    expect History.read(pair.ring.save()) == pair.model.history()
    old_model.forget_tallies()
    expect History.read(old_image_of(old_model, start: rng.below(928))) == old_model.history()
  }
}
