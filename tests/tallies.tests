// Each fault is tallied, while there's room.
import faultring { Tally }
import ./support/restarting { RestartingRing }
import ./support/workload { noise }

test "notes and clearings make no tally" {
  var restarting = RestartingRing.new()
  restarting.log(:note(1), 5)
  restarting.log(:cleared(9), 6)
  expect restarting.ring.tally(1) is none and restarting.ring.tally(9) is none
  expect restarting.report() == """
    Unresolved faults: 0
    Faults seen: 0
    History, oldest first:
      day 0 00:00:05  note 1
      day 0 00:00:06  cleared 9
    """
}

test "a tally's first and last go by the order of logging" {
  var restarting = RestartingRing.new()
  restarting.log(:fault(24), 10)
  restarting.log(:fault(24), 20)
  restarting.log(:cleared(24), 30)
  restarting.log(:fault(7), 40)
  restarting.log(:fault(24), 5)  // The clock was set back.
  restarting.log(:cleared(7), 50)
  expect restarting.ring.tally(24)
    == Tally { code: 24, count: 3, spells: 2, counted_from: 10, last_time: 5, is_partial: false }
  expect restarting.ring.tally(24)?.first_time() == 10
  expect restarting.report().starts_with("""
    Unresolved faults: 1
      fault 24, since day 0 00:00:05
    Faults seen: 2
      fault 24, 3 times in 2 spells, first day 0 00:00:10, last day 0 00:00:05
      fault 7, 1 time in 1 spell, first day 0 00:00:40, last day 0 00:00:40
    History, oldest first:
    """)
}

test "a tally counts folded occurrences, and outlasts them" {
  set_time_limit(120s)
  var restarting = RestartingRing.new()
  for i in u32(1)..=100_000 {
    // A restart after all of these would be slow, so test/tallies.stet tries that.
    restarting.ring.log(:fault(3), 60 * i)
    restarting.ring.log(:cleared(3), 60 * i + 5)
  }

  restarting.log_all(noise(2000, from: 7_000_001))
  expect restarting.ring.history().entries.all(entry => entry is :single(:note(_), _))
  expect restarting.report().starts_with("""
    Unresolved faults: 0
    Faults seen: 1
      fault 3, 100,000 times in 100,000 spells, first day 0 00:01:00, last day 69 10:40:00
    """)
}

test "the resolved fault that was last logged earliest gives up its place" {
  var restarting = RestartingRing.new()
  for code in u8(1)..=16 { restarting.log(:fault(code), code) }
  restarting.log(:fault(2), 17)
  restarting.log(:cleared(2), 18)
  restarting.log(:cleared(9), 19)
  restarting.log(:cleared(5), 20)
  restarting.log(:fault(17), 21)
  expect restarting.tallied() == [17, 2, 16, 15, 14, 13, 12, 11, 10, 9, 8, 7, 6, 4, 3, 1]
  expect not restarting.report().contains("at least")
  expect restarting.seen()[0] == "Faults seen: 17"
    and restarting.seen()[17..] == ["  fault 5, no tally"]

  restarting.log(:fault(5), 22)
  expect restarting.seen()[1]
    == "  fault 5, at least 1 time in 1 spell, counted from day 0 00:00:22, last day 0 00:00:22"
  expect restarting.seen()[17..] == ["  fault 9, no tally"]
}

test "a 17th unresolved fault has no tally until it's logged while a place can be had" {
  var restarting = RestartingRing.new()
  for code in u8(1)..=17 { restarting.log(:fault(code), code) }
  restarting.log(:cleared(1), 18)
  expect restarting.tallied() == List.filled_by(16, at => u8(16 - at))
  expect restarting.seen()[0] == "Faults seen: 17"
    and restarting.seen()[17..] == ["  fault 17, no tally"]

  restarting.log(:fault(17), 19)
  expect restarting.seen()[1]
    == "  fault 17, at least 1 time in 1 spell, counted from day 0 00:00:19, last day 0 00:00:19"
  expect restarting.seen()[17..] == ["  fault 1, no tally"]
  expect restarting.report().contains("\n  fault 17, since day 0 00:00:17\n")
}
