// A repair logs its note, and drops its fault's tally.
import faultring { Ring, Tally }
import random
import ./support/model { Model }
import ./support/old_writer { old_image_of }
import ./support/pair { Pair }
import ./support/restarting { RestartingRing }
import ./support/workload { generate, noise }

fn repaired_after_three_spells() -> RestartingRing {
  var restarting = RestartingRing.new()
  for time in [u32(10), 30, 50] {
    restarting.log(:fault(24), time)
    restarting.log(:cleared(24), time + 10)
  }

  expect restarting.record_repair(fault: 24, note: 200, time: 70)
  restarting
}

test "a repair drops the tally, and adds only its note to the history" {
  restarting = repaired_after_three_spells()
  expect restarting.ring.tally(24) is none and restarting.ring.logged == 7
  expect restarting.report() == """
    Unresolved faults: 0
    Faults seen: 1
      fault 24, no tally
    History, oldest first:
      day 0 00:00:10  fault 24
      day 0 00:00:20  cleared 24
      day 0 00:00:30  fault 24
      day 0 00:00:40  cleared 24
      day 0 00:00:50  fault 24
      day 0 00:01:00  cleared 24
      day 0 00:01:10  note 200
    """
}

test "a fault that comes back after a repair is counted afresh, in a partial tally" {
  var restarting = repaired_after_three_spells()
  restarting.log(:fault(24), 80)
  restarting.log(:fault(24), 90)
  restarting.log(:cleared(24), 100)
  restarting.log(:fault(24), 110)
  expect restarting.report().starts_with("""
    Unresolved faults: 1
      fault 24, since day 0 00:01:50
    Faults seen: 1
      fault 24, at least 3 times in 2 spells, counted from day 0 00:01:20, last day 0 00:01:50
    History, oldest first:
    """)
}

test "a repair doesn't make a fault count as seen" {
  var restarting = RestartingRing.new()
  expect not restarting.record_repair(fault: 9, note: 200, time: 5)
  expect restarting.report() == """
    Unresolved faults: 0
    Faults seen: 0
    History, oldest first:
      day 0 00:00:05  note 200
    """

  restarting.log(:fault(9), 6)
  expect restarting.ring.tally(9)?.first_time() == 6
}

test "a second repair drops nothing, and a note's code isn't taken for a fault's" {
  var restarting = RestartingRing.new()
  restarting.log(:fault(7), 10)
  restarting.log(:cleared(7), 20)
  restarting.log(:fault(8), 30)
  expect restarting.record_repair(fault: 7, note: 8, time: 40)
  expect not restarting.record_repair(fault: 7, note: 8, time: 50)
  expect restarting.report().ends_with("\n  day 0 00:00:40  note 8\n  day 0 00:00:50  note 8")
  expect restarting.report().starts_with("""
    Unresolved faults: 1
      fault 8, since day 0 00:00:30
    Faults seen: 2
      fault 8, 1 time in 1 spell, first day 0 00:00:30, last day 0 00:00:30
      fault 7, no tally
    History, oldest first:
    """)
}

test "a new fault takes the place that a repair freed, before that of a resolved one" {
  var restarting = RestartingRing.new()
  for code in u8(1)..=16 { restarting.log(:fault(code), code) }
  restarting.log(:cleared(3), 17)
  restarting.log(:cleared(9), 18)
  expect restarting.record_repair(fault: 9, note: 200, time: 19)
  restarting.log(:fault(17), 20)
  expect restarting.tallied() == [17, 16, 15, 14, 13, 12, 11, 10, 8, 7, 6, 5, 4, 3, 2, 1]
  expect not restarting.report().contains("at least")
  expect restarting.seen()[0] == "Faults seen: 17"
    and restarting.seen()[17..] == ["  fault 9, no tally"]
  expect restarting.ring.tally(17)
    == Tally { code: 17, count: 1, spells: 1, counted_from: 20, last_time: 20, is_partial: false }

  restarting.log(:fault(18), 21)
  expect restarting.seen()[0] == "Faults seen: 18" and restarting.tallied()[0] == 18
  expect restarting.seen()[17..] == ["  fault 3, no tally", "  fault 9, no tally"]
}

test "a repair leaves its fault's fold in the history" {
  var restarting = RestartingRing.new()
  for i in u32(1)..=1000 {
    restarting.log(:fault(3), 60 * i)
    restarting.log(:cleared(3), 60 * i + 5)
  }

  expect restarting.record_repair(fault: 3, note: 200, time: 86_400)
  expect restarting.report() == """
    Unresolved faults: 0
    Faults seen: 1
      fault 3, no tally
    History, oldest first:
      day 0 00:01:00  1,000 x [fault 3, cleared 3] until day 0 16:40:05
      day 1 00:00:00  note 200
    """
}

test "an unresolved fault keeps its tally, until it's cleared and then repaired" {
  var restarting = RestartingRing.new()
  restarting.log(:fault(24), 10)
  expect not restarting.record_repair(fault: 24, note: 200, time: 20)
  expect restarting.report() == """
    Unresolved faults: 1
      fault 24, since day 0 00:00:10
    Faults seen: 1
      fault 24, 1 time in 1 spell, first day 0 00:00:10, last day 0 00:00:10
    History, oldest first:
      day 0 00:00:10  fault 24
      day 0 00:00:20  note 200
    """

  restarting.log(:cleared(24), 30)
  expect restarting.ring.tally(24)?.first_time() == 10
  expect restarting.record_repair(fault: 24, note: 200, time: 40)
  expect restarting.ring.tally(24) is none
}

test "clearing and repairing a fault that was carried erases when it began" {
  var restarting = RestartingRing.new()
  restarting.log(:fault(24), 10)
  restarting.log_all(noise(800, from: 100))
  expect restarting.ring.history().entries[0] == :carried(24, 10)
  expect restarting.ring.history().overwritten == 42

  restarting.log(:cleared(24), 1000)
  expect restarting.record_repair(fault: 24, note: 200, time: 1010)
  expect not restarting.report().contains("day 0 00:00:10")
  expect restarting.report().starts_with("""
    Unresolved faults: 0
    Faults seen: 1
      fault 24, no tally
    History, oldest first:
      (46 events overwritten up to here)
      day 0 00:02:25  note 45
    """)
}

test "after an old image, a repair drops a tally once there is one" {
  var model = Model { room: 922 }, restarting = RestartingRing.new()
  model.log(:fault(7), 10)
  model.log(:cleared(7), 20)
  model.log(:cleared(9), 25)
  restarting.ring = Ring.load(old_image_of(model, start: 0))
  expect not restarting.record_repair(fault: 7, note: 200, time: 30)

  restarting.log(:fault(7), 40)
  restarting.log(:cleared(7), 50)
  expect restarting.record_repair(fault: 7, note: 200, time: 60)
  expect restarting.ring.logged == 7
  expect restarting.seen() == ["Faults seen: at least 1", "  fault 7, no tally"]
}

test "the ring agrees with the plain version through repairs and restarts" (seed: u64) {
  set_time_limit(120s)
  var rng = random.new(seed), pair = Pair.new()
  for step in generate(seed, 2500) {
    pair.log(step.event, step.time)
    if rng.below(50) != 0 { continue }

    // A long visit can drop every tally, and its notes fold.
    note = u8(rng.below(20))
    for _ in 0..[1, 1, 2, 30][rng.below(4)] {
      listed = pair.model.tallies.map(tally => tally.code)
      fault = if rng.below(4) != 0 and rng.choice(listed) is some(code) {
        code
      } else {
        u8(rng.below(256))
      }

      pair.record_repair(fault, note, step.time)
      if rng.below(2) == 0 { pair.restart() }
    }

    pair.expect_same_history()
  }

  pair.expect_same_history()
}
