// Each test runs with and without a save and a load after every event.
import faultring { Event, Ring, Seconds, Tally }

data Appliance { ring: Ring, restarts: Bool }

fn Appliance.new() -> Appliance { Appliance { ring: Ring.new(), restarts: each(false, true) } }

fn Appliance.log(edit self, event: Event, time: Seconds) {
  @ring.log(event, time)
  if @restarts { @ring = Ring.load(@ring.save()) }
}

test "notes and clearings make no tally" {
  var appliance = Appliance.new()
  appliance.log(:note(1), 5)
  appliance.log(:cleared(9), 6)
  expect appliance.ring.tally(1) is none and appliance.ring.tally(9) is none
}

test "a tally's first and last go by the order of logging" {
  var appliance = Appliance.new()
  appliance.log(:fault(24), 10)
  appliance.log(:fault(24), 20)
  appliance.log(:cleared(24), 30)
  appliance.log(:fault(7), 40)
  appliance.log(:fault(24), 5)  // The clock was set back.
  appliance.log(:cleared(7), 50)
  expect appliance.ring.tally(24)
    == Tally { code: 24, count: 3, spells: 2, counted_from: 10, last_time: 5, is_partial: false }
  expect appliance.ring.tally(24)?.first_time() == 10
}
