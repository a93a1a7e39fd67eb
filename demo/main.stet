// A dishwasher's filter clogs in its first week. It goes on washing for months, until the drain
// pump gives out and it retries all day. Then a technician reads its log.
import faultring { Event, History, Ring, Seconds }

table Note      | title: Str {
  door_closed   | "door closed"
  filled        | "filled"
  heated        | "heated"
  drain_started | "drain started"
  finished      | "finished"
  retry         | "retry"
}

table Fault      | title: Str {
  low_water      | "E1 low water pressure"
  filter_clogged | "E2 filter clogged"
  pump_stalled   | "E3 drain pump stalled"
}

fn note(what: Note) -> Event { :note(u8(Int(what))) }
fn fault(what: Fault) -> Event { :fault(u8(Int(what))) }
fn cleared(what: Fault) -> Event { :cleared(u8(Int(what))) }

fn name_of(event: Event) -> Text {
  match event {
    :note(code) if Note.all.get(code) is some(what) => what.title
    :fault(code) if Fault.all.get(code) is some(what) => what.title
    :cleared(code) if Fault.all.get(code) is some(what) => "cleared {what.title}"
    else => "{event}"  // Newer firmware may have codes that this reader doesn't know.
  }
}

const minute: Seconds = 60
const hour = 60 * minute
const day = 24 * hour

fn wash(edit ring: Ring, start: Seconds) {
  ring.log(note(:door_closed), start)
  ring.log(note(:filled), start + 2 * minute)
  ring.log(note(:heated), start + 20 * minute)
  ring.log(note(:drain_started), start + 80 * minute)
  ring.log(note(:finished), start + 85 * minute)
}

// Returns what the appliance would keep in its EEPROM.
fn run_dishwasher() -> [u8; faultring.image_size] {
  var ring = Ring.new()
  for today in u32(0)..300 {
    evening = today * day + 19 * hour
    if today == 5 { ring.log(fault(:filter_clogged), evening - hour) }

    // For a while the water supply is poor on some days. That noise fills the ring.
    if today < 150 and today % 3 != 0 {
      ring.log(fault(:low_water), evening - 10 * minute)
      ring.log(cleared(:low_water), evening - 5 * minute)
    }

    wash(edit ring, evening)
  }

  for time in 300 * day..330 * day by minute {
    ring.log(note(:drain_started), time)
    ring.log(fault(:pump_stalled), time + 20)
    ring.log(note(:retry), time + 21)
  }

  ring.save()
}

fn main() {
  history = History.read(run_dishwasher())
  report = history.report(name_of, faultring.day_and_time)

  // A full ring takes hundreds of lines, so this shows the two ends.
  lines = report.lines()
  Console.print((lines.first_items(12) + ["  ..."] + lines.last_items(5)).join("\n"))
}
