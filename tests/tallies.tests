// Each test runs with and without a save and a load after every event.
import faultring { Tally }
import ./appliance { Appliance }

test "notes and clearings make no tally" {
  var appliance = Appliance.new()
  appliance.log(:note(1), 5)
  appliance.log(:cleared(9), 6)
  expect appliance.ring.tally(1) is none and appliance.ring.tally(9) is none
  expect appliance.report() == """
    Unresolved faults: 0
    Faults seen: 0
    History, oldest first:
      day 0 00:00:05  note 1
      day 0 00:00:06  cleared 9
    """
}

test "a tally's first and last go by the order of logging" {
  var appliance = Appliance.new()
  appliance.log(:fault(24), 10)
  appliance.log(:fault(24), 20)
  appliance.log(:cleared(24), 30)
  appliance.log(:fault(7), 40)
  appliance.log(:fault(24), 5)  // The clock was set back.
  appliance.log(:cleared(7), 50)
  expect appliance.ring.tally(24)
    == Tally { code: 24, count: 3, spells: 2, counted_from: 10, last_time: 5, is_partial: false }
  expect appliance.ring.tally(24)?.first_time() == 10
  expect appliance.report().starts_with("""
    Unresolved faults: 1
      fault 24, since day 0 00:00:05
    Faults seen: 2
      fault 24, 3 times in 2 spells, first day 0 00:00:10, last day 0 00:00:05
      fault 7, 1 time in 1 spell, first day 0 00:00:40, last day 0 00:00:40
    History, oldest first:
    """)
}

test "a tally counts folded occurrences, and outlasts them" {
  set_time_limit(120s)
  var appliance = Appliance.new()
  for i in u32(1)..=100_000 {
    // A restart after all of these would be slow, so test/tallies.stet tries that.
    appliance.ring.log(:fault(3), 60 * i)
    appliance.ring.log(:cleared(3), 60 * i + 5)
  }

  for i in u32(1)..=2000 { appliance.log(:note(u8(i % 200)), 7_000_000 + i) }
  expect appliance.ring.history().entries.all(entry => entry is :single(:note(_), _))
  expect appliance.report().starts_with("""
    Unresolved faults: 0
    Faults seen: 1
      fault 3, 100,000 times in 100,000 spells, first day 0 00:01:00, last day 69 10:40:00
    """)
}

test "the resolved fault that was last logged earliest gives up its place" {
  var appliance = Appliance.new()
  for code in u8(1)..=16 { appliance.log(:fault(code), code) }
  appliance.log(:fault(2), 17)
  appliance.log(:cleared(2), 18)
  appliance.log(:cleared(9), 19)
  appliance.log(:cleared(5), 20)
  appliance.log(:fault(17), 21)
  expect appliance.tallied() == [17, 2, 16, 15, 14, 13, 12, 11, 10, 9, 8, 7, 6, 4, 3, 1]
  expect not appliance.report().contains("at least")
  expect appliance.seen()[0] == "Faults seen: 17"
    and appliance.seen()[17..] == ["  fault 5, no tally"]

  appliance.log(:fault(5), 22)
  expect appliance.seen()[1]
    == "  fault 5, at least 1 time in 1 spell, counted from day 0 00:00:22, last day 0 00:00:22"
  expect appliance.seen()[17..] == ["  fault 9, no tally"]
}

test "a 17th unresolved fault has no tally until it's logged while a place can be had" {
  var appliance = Appliance.new()
  for code in u8(1)..=17 { appliance.log(:fault(code), code) }
  appliance.log(:cleared(1), 18)
  expect appliance.tallied() == List.filled_by(16, at => u8(16 - at))
  expect appliance.seen()[0] == "Faults seen: 17"
    and appliance.seen()[17..] == ["  fault 17, no tally"]

  appliance.log(:fault(17), 19)
  expect appliance.seen()[1]
    == "  fault 17, at least 1 time in 1 spell, counted from day 0 00:00:19, last day 0 00:00:19"
  expect appliance.seen()[17..] == ["  fault 1, no tally"]
  expect appliance.report().contains("\n  fault 17, since day 0 00:00:17\n")
}
