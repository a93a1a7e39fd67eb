// A two-kilobyte event log for an appliance, which overwrites its oldest records. It folds short
// repeating sequences into counts, and carries the first record of each unresolved fault forward,
// so that the original cause survives months of noise.

pub module

part history, image, report

import crc
import ./core/carried { Carried, allowance }
import ./core/carrying
import ./core/detector { Detector, repeats_to_start }
import ./core/faults { Faults }
import ./core/folding
import ./core/item { Item }
import ./core/record { Period, Record, Symbol, max_count }
import ./core/tape { Tape, word_count }

// Notes and faults are numbered separately, so note 5 has nothing to do with fault 5.
pub type Event =
  | note(u8)     // something ordinary happened, such as a retry
  | fault(u8)    // this fault was seen, and is unresolved until it's cleared
  | cleared(u8)  // this fault is resolved

// A reading of the appliance's clock, which may count from any moment and may go backward.
pub type Seconds = u32

pub type Ring {
  tape: Tape,
  faults: Faults,
  carried: Carried,
  detector: Detector,
  pub readonly logged: Int,  // how many events have ever been logged
}

pub fn Ring.new() -> Ring {
  Ring {
    tape: Tape.new(),
    faults: Faults.new(),
    carried: Carried.new(),
    detector: Detector.new(),
    logged: 0,
  }
}

// Adds an event. It can't fail, since the oldest records make way for it.
pub fn Ring.log(edit self, event: Event, time: Seconds) {
  claim terminates
  claim never allocates

  // A record that's being carried stays, with its time, unless this event clears its fault.
  claim every code: u8 {
    every first_time: Seconds {
      if (old @carried).holds(code, first_time) and event != :cleared(code) {
        @carried.holds(code, first_time)
      }
    }
  }

  // Only a fault's own events change whether it's unresolved.
  claim every code: u8 {
    @is_unresolved(code)
      == (event == :fault(code) or ((old self).is_unresolved(code) and event != :cleared(code)))
  }

  symbol = match event {
    :note(code) => Symbol { kind: :note, code }
    :fault(code) => Symbol { kind: if @faults.raise(code) { :onset } else { :recurrence }, code }
    :cleared(code) => {
      @faults.clear(code)
      @carried.release(code)
      Symbol { kind: :cleared, code }
    }
  }

  folding.append(edit @tape, edit @detector, symbol, time)
  @logged += 1
  carrying.overwrite_oldest(edit @tape, edit @carried)
}

// Returns whether this fault has been logged since it was last cleared.
pub fn Ring.is_unresolved(self, code: u8) -> Bool { @faults.is_unresolved(code) }
