// An appliance that saves to two places, and locks out at a fault's third spell.
import faultring { Ring, Seconds, image_size }

pub type Place = Int where 0 <= it <= 1

// Your EEPROM or flash. A write mustn't return until it's finished, or disturb the other place.
pub port Memory {
  read(place: Place) -> [u8; image_size]
  write(place: Place, image: [u8; image_size])
}

// The codes from 128 up are set aside. Fault 24 is locked out while fault 152 is unresolved, since
// a ring never forgets that, and a resolved fault can lose its tally.
pub type Fault = u8 where it < 128
fn lock_of(fault: Fault) -> u8 { fault + 128 }

pub type Appliance { pub readonly ring: Ring, next: Place }

// The next save goes to the other place, so that it can't tear the only good image.
pub fn Appliance.start_up() -> Appliance {
  var appliance = Appliance { ring: Ring.new(), next: 0 }
  for place in 0..2 {
    ring = Ring.load(Memory.read(place)) catch _ { continue }
    if ring.logged > appliance.ring.logged { appliance = Appliance { ring, next: 1 - place } }
  }

  // Earlier firmware may have locked out by the tally alone.
  for fault in u8(0)..128 { appliance.lock_if_due(fault) }
  appliance
}

pub fn Appliance.save(edit self) {
  Memory.write(@next, @ring.save())
  @next = 1 - @next
}

// Once this returns, damage to either place can't undo what has been logged.
fn Appliance.save_to_both(edit self) {
  @save()
  @save()
}

pub fn Appliance.note(edit self, code: u8, time: Seconds) { @ring.log(:note(code), time) }
pub fn Appliance.clear(edit self, fault: Fault, time: Seconds) { @ring.log(:cleared(fault), time) }

pub fn Appliance.raise(edit self, fault: Fault, time: Seconds) {
  @ring.log(:fault(fault), time)
  @lock_if_due(fault)
}

pub fn Appliance.is_locked_out(self, fault: Fault) -> Bool { @ring.is_unresolved(lock_of(fault)) }

fn Appliance.lock_if_due(edit self, fault: Fault) {
  tally = @ring.tally(fault) else return
  if tally.spells < 3 or @is_locked_out(fault) { return }
  @ring.log(:fault(lock_of(fault)), tally.last_time)
  @save_to_both()  // Otherwise pulling the plug would end it.
}

pub fn Appliance.repair(edit self, fault: Fault, note: u8, time: Seconds) {
  if @ring.is_unresolved(fault) { @clear(fault, time) }
  _ = @ring.record_repair(fault, note, time)
  if @is_locked_out(fault) {
    @ring.log(:cleared(lock_of(fault)), time)
    _ = @ring.record_repair(lock_of(fault), note, time)  // This frees the lock's own tally.
  }

  @save_to_both()
}
