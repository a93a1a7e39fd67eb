// Makes every public call, and relies on the package's claims to prove its own. A release only
// proves the claims that it needs, so this one brings in those that a plainer program leaves out.
import faultring { Entry, Event, History, Logged, Ring, Seconds }

// This is the README's figure, and not the package's own, so that these proofs fail if that
// shrinks.
const promised_count = 1 << 56

fn log_and_save(edit ring: Ring, event: Event, time: Seconds) -> [u8; faultring.image_size] {
  require ring.logged < promised_count
  claim never panics
  claim never allocates
  claim terminates

  ring.log(event, time)
  ring.save()
}

fn history_of_one(event: Event, time: Seconds) -> History {
  spec log = [Logged { event, time }]
  claim never panics
  claim result.is_end_of(log) and result.recent_count() >= 1
  claim result.lists_faults_of(log) and result.carries_from(log) and result.tallies_faults_of(log)

  var ring = Ring.new()
  ring.log(event, time)
  ring.history()
}

fn has_three_spells(ring: Ring, code: u8) -> Bool {
  claim never panics
  claim never allocates
  claim every log: List<Logged> {
    if result and ring.has_logged(log) { faultring.spell_count(log, code) >= 3 }
  }

  ring.tally(code) is some(tally) and tally.spells >= 3
}

// Clearing the fault first means that the repair always starts the count afresh.
fn replace_part(edit ring: Ring, fault: u8, time: Seconds) -> Bool {
  require ring.logged < promised_count
  claim never panics
  claim never allocates
  claim terminates
  claim not has_three_spells(ring, fault)
  claim every other: u8 {
    other == fault or has_three_spells(ring, other) == has_three_spells(old ring, other)
  }

  ring.log(:cleared(fault), time)
  ring.record_repair(fault, note: 200, time: time)
}

fn restarted(ring: Ring) -> Ring {
  claim if ring.logged <= promised_count { succeeds and result.has_contents_of(ring) }

  Ring.load(ring.save())
}

fn report_of(image: [u8]) -> Text {
  claim never panics

  "{Ring.load(image).history()}"
}

fn whole_report_of(image: [u8]) -> Text {
  claim never panics

  "{History.read(image)}"
}

fn events_of(entry: Entry) -> List<Event> {
  claim result == entry.events()

  var events = List<Event>()
  entry.expand(event => events.push(event))
  events
}

fn main() {
  var ring = Ring.new()
  Console.print(report_of(log_and_save(edit ring, :fault(1), 0)))
  Console.print(whole_report_of(ring.save()))
  Console.print("{restarted(ring).is_unresolved(1)}")
  Console.print("{has_three_spells(ring, 1)}")
  Console.print("{replace_part(edit ring, 1, 0)}")

  history = history_of_one(:note(1), 0)
  Console.print(history.report(event => "{event}", faultring.day_and_time))
  for entry in history.entries { Console.print("{entry.event_count()}: {events_of(entry)}") }
}
