// The decoder, which turns a ring's records back into what happened.

part of faultring

pub data History {
  entries: List<Entry>,  // in the order that they were logged, whatever their times say
  overwritten: Size,     // how many events are gone
}

pub type Entry = single(event: Event, time: Seconds)

pub fn Ring.history(self) -> History {
  var entries = List<Entry>()
  @tape.each_record((record, time) => {
    if record.symbol() is some(symbol) { entries.push(:single(event_of(symbol), time)) }
  })

  History { overwritten: @logged - entries.size, entries }
}

fn event_of(symbol: Symbol) -> Event {
  match symbol.kind {
    :note => :note(symbol.code)
    :onset | :recurrence => :fault(symbol.code)
    :cleared => :cleared(symbol.code)
  }
}
