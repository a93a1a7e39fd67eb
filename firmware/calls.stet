// Each call that an appliance makes, for C. The header that's built from this gives their stack.
import faultring { BadImage, Event, Ring, Seconds, Tally, image_size }
import ./appliance { Appliance, Fault }

// C can only hold a ring inside a type of your own.
pub type Handle { ring: Ring }

export fn ring_new() -> Handle { Handle { ring: Ring.new() } }

export fn ring_log(edit handle: Handle, event: Event, time: Seconds) {
  handle.ring.log(event, time)
}

export fn ring_record_repair(edit handle: Handle, fault: u8, note: u8, time: Seconds) -> Bool {
  handle.ring.record_repair(fault, note, time)
}

export fn ring_is_unresolved(handle: Handle, code: u8) -> Bool { handle.ring.is_unresolved(code) }
export fn ring_tally(handle: Handle, code: u8) -> Tally? { handle.ring.tally(code) }
export fn ring_save(handle: Handle) -> [u8; image_size] { handle.ring.save() }
export fn ring_load(image: [u8]) -> Handle fails BadImage { Handle { ring: Ring.load(image) } }

// These are the calls of the README's appliance.
pub type Machine { appliance: Appliance }

export fn appliance_start_up() -> Machine { Machine { appliance: Appliance.start_up() } }
export fn appliance_save(edit machine: Machine) { machine.appliance.save() }

export fn appliance_note(edit machine: Machine, code: u8, time: Seconds) {
  machine.appliance.note(code, time)
}

export fn appliance_clear(edit machine: Machine, fault: Fault, time: Seconds) {
  machine.appliance.clear(fault, time)
}

export fn appliance_raise(edit machine: Machine, fault: Fault, time: Seconds) {
  machine.appliance.raise(fault, time)
}

export fn appliance_repair(edit machine: Machine, fault: Fault, note: u8, time: Seconds) {
  machine.appliance.repair(fault, note, time)
}

export fn appliance_is_locked_out(machine: Machine, fault: Fault) -> Bool {
  machine.appliance.is_locked_out(fault)
}
