// A ring and its plain version, which are given the same events and repairs.
import faultring { Event, Ring, Seconds }
import ./model { Model }

pub data Pair { ring: Ring, model: Model }

pub fn Pair.new() -> Pair { Pair { ring: Ring.new(), model: Model {} } }

pub fn Pair.log(edit self, event: Event, time: Seconds) {
  @ring.log(event, time)
  @model.log(event, time)
}

pub fn Pair.log_after(edit self, event: Event, gap: Seconds) { @log(event, @model.time +% gap) }

pub fn Pair.record_repair(edit self, fault: u8, note: u8, time: Seconds) {
  expect @ring.record_repair(fault, note, time) == @model.record_repair(fault, note, time)
}

pub fn Pair.restart(edit self) { @ring = Ring.load(@ring.save()) }

pub fn Pair.expect_same_history(self) { expect @ring.history() == @model.history() }
