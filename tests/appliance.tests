// A test that uses this runs with and without a save and a load after every event.
import faultring { Event, Ring, Seconds }

pub data Appliance { ring: Ring, restarts: Bool }

pub fn Appliance.new() -> Appliance { Appliance { ring: Ring.new(), restarts: each(false, true) } }

pub fn Appliance.log(edit self, event: Event, time: Seconds) {
  @ring.log(event, time)
  if @restarts { @ring = Ring.load(@ring.save()) }
}

pub fn Appliance.record_repair(edit self, fault: u8, note: u8, time: Seconds) -> Bool {
  was_dropped = @ring.record_repair(fault, note, time)
  if @restarts { @ring = Ring.load(@ring.save()) }
  was_dropped
}

pub fn Appliance.report(self) -> Text { "{@ring.history()}" }

// The section on the faults that were seen, with its heading.
pub fn Appliance.seen(self) -> List<Text> {
  lines = @report().lines().map(line => Text(line))
  from = lines.find_where(line => line.starts_with("Faults seen: ")) else panic("no heading")
  copy lines[from..lines.find("History, oldest first:") else panic("no history")]
}

pub fn Appliance.tallied(self) -> List<u8> { @ring.history().tallies.map(tally => tally.code) }
