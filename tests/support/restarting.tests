// A ring that may restart. A test that uses it runs with and without a save and a load after every
// event.
import faultring { Event, Ring, Seconds }
import ./workload { Stamped }

pub data RestartingRing { ring: Ring, restarts: Bool }

pub fn RestartingRing.new() -> RestartingRing {
  RestartingRing { ring: Ring.new(), restarts: each(false, true) }
}

pub fn RestartingRing.log(edit self, event: Event, time: Seconds) {
  @ring.log(event, time)
  if @restarts { @ring = Ring.load(@ring.save()) }
}

pub fn RestartingRing.log_all(edit self, run: [Stamped]) {
  for step in run { @log(step.event, step.time) }
}

pub fn RestartingRing.record_repair(edit self, fault: u8, note: u8, time: Seconds) -> Bool {
  was_dropped = @ring.record_repair(fault, note, time)
  if @restarts { @ring = Ring.load(@ring.save()) }
  was_dropped
}

pub fn RestartingRing.report(self) -> Text { "{@ring.history()}" }

// The section on the faults that were seen, with its heading.
pub fn RestartingRing.seen(self) -> List<Text> {
  lines = @report().lines().map(line => Text(line))
  from = lines.find_where(line => line.starts_with("Faults seen: ")) else panic("no heading")
  copy lines[from..lines.find("History, oldest first:") else panic("no history")]
}

pub fn RestartingRing.tallied(self) -> List<u8> { @ring.history().tallies.map(tally => tally.code) }
