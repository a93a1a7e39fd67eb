// Laws about the README's lockout. This file is only here for its proofs.
import faultring { Logged, Seconds, spell_count }
import ./appliance { Appliance, Fault }

pub type Call = note(u8) | raise(Fault) | clear(Fault) | repair(fault: Fault, note: u8) | save

pub fn make_call(edit appliance: Appliance, call: Call, time: Seconds) {
  // A lockout lasts until its own fault is repaired, which always ends it.
  claim every fault: Fault {
    if call is :repair(repaired, _) and repaired == fault {
      not appliance.is_locked_out(fault)
        and not appliance.ring.is_unresolved(fault)
        and appliance.ring.tally(fault) is none
    } else if (old appliance).is_locked_out(fault) {
      appliance.is_locked_out(fault)
    }
  }

  // One only begins as its own fault is raised, and not before the third spell.
  claim every fault: Fault {
    if appliance.is_locked_out(fault) and not (old appliance).is_locked_out(fault) {
      call == :raise(fault) and every log: List<Logged> {
        if (old appliance).ring.has_logged(log) {
          spell_count(log + [Logged { event: :fault(fault), time }], fault) >= 3
        }
      }
    }
  }

  // It does begin then, if the fault's tally has three spells.
  claim if call is :raise(fault)
      and appliance.ring.tally(fault) is some(tally)
      and tally.spells >= 3 {
    appliance.is_locked_out(fault)
  }

  match call {
    :note(code) => appliance.note(code, time)
    :raise(fault) => appliance.raise(fault, time)
    :clear(fault) => appliance.clear(fault, time)
    :repair(fault, note) => appliance.repair(fault, note, time)
    :save => appliance.save()
  }
}
