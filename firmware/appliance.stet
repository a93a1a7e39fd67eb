// An appliance that saves to two places, and locks out at a fault's third spell.
import faultring { Ring, Seconds, image_size }

pub type Place = Int where 0 <= it <= 1

// Your EEPROM or flash. A write mustn't return until it's finished, or disturb the other place.
pub port Memory {
  read(place: Place) -> [u8; image_size]
  write(place: Place, image: [u8; image_size])
}

pub type Fault = u8
pub type Appliance { pub readonly ring: Ring, next: Place }

// The next save goes to the other place, so that it can't tear the only good image.
pub fn Appliance.start_up() -> Appliance {
  var appliance = Appliance { ring: Ring.new(), next: 0 }
  for place in 0..2 {
    ring = Ring.load(Memory.read(place)) catch _ { continue }
    if ring.logged > appliance.ring.logged { appliance = Appliance { ring, next: 1 - place } }
  }

  appliance
}

pub fn Appliance.save(edit self) {
  Memory.write(@next, @ring.save())
  @next = 1 - @next
}

pub fn Appliance.note(edit self, code: u8, time: Seconds) { @ring.log(:note(code), time) }
pub fn Appliance.clear(edit self, fault: Fault, time: Seconds) { @ring.log(:cleared(fault), time) }
pub fn Appliance.raise(edit self, fault: Fault, time: Seconds) { @ring.log(:fault(fault), time) }

pub fn Appliance.is_locked_out(self, fault: Fault) -> Bool {
  @ring.tally(fault) is some(tally) and tally.spells >= 3
}

pub fn Appliance.repair(edit self, fault: Fault, note: u8, time: Seconds) {
  if @ring.is_unresolved(fault) { @clear(fault, time) }
  _ = @ring.record_repair(fault, note, time)
  @save()
}
