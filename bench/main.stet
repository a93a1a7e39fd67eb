// Times a year of events, one a second, for several kinds of traffic.
import faultring { Event, Ring }
import random

const events_in_year = 365 * 24 * 60 * 60
const original_cause = u8(255)

data Step { event: Event, gap: u32 = 1 }

fn time_year(name: Str, steps: [Step]) {
  var ring = Ring.new(), time = u32(0)
  ring.log(:fault(original_cause), time)
  start = Clock.monotonic()
  for _ in 0..events_in_year.ceil_div(steps.size) {
    for step in steps {
      time +%= step.gap
      ring.log(step.event, time)
    }
  }

  nanoseconds = (Clock.monotonic() - start).float_seconds() * 1e9 / F64(ring.logged)
  cause = Ring.load(ring.save()).history().unresolved[0]
  if cause.code != original_cause or cause.first_time != 0 { panic("the original cause was lost") }
  Console.print("{name.pad_end(36)} {nanoseconds.to_fixed(1).pad_start(6)} ns an event")
}

fn main() {
  var rng = random.new(1)
  for period in [1, 3, 8] {
    time_year("a sequence of {period}", List.filled_by(period, code => Step {
      event: :note(u8(code)),
    }))
  }

  noise = List.filled_by(65_536, _ => Step { event: :note(u8(rng.below(256))) })
  time_year("notes that never repeat", noise)

  mixed = List.filled_by(65_536, _ => {
    code = u8(rng.below(40))
    event = [Event.note(code), :fault(code), :cleared(code)][rng.below(3)]
    Step { event, gap: u32(rng.below(64)) }
  })

  time_year("random faults, at random times", mixed)

  // This is the worst case: each first record that leaves is far from its clearing.
  raised = List.filled_by(255, code => Step { event: :fault(u8(code)), gap: 1_000_000 })
  cleared = List.filled_by(255, code => Step { event: :cleared(u8(code)), gap: 1_000_000 })
  time_year("255 faults that come and go", raised + cleared)
}
