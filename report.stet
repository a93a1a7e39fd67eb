// Prints a history for a technician.

part of faultring

Event is Shown {
  fn text(self) -> Text {
    match self {
      :note(code) => "note {code}"
      :fault(code) => "fault {code}"
      :cleared(code) => "cleared {code}"
    }
  }
}

History is Shown {
  fn text(self) -> Text {
    claim never panics

    @report(event => "{event}", day_and_time)
  }
}

// Shows a time as days since the clock read 0, as in "day 12 03:04:05".
pub fn day_and_time(time: Seconds) -> Text {
  (hour, minute, second) = (time / 3600 % 24, time / 60 % 60, time % 60)
  "day {time / 86_400} {hour.zero_pad(2)}:{minute.zero_pad(2)}:{second.zero_pad(2)}"
}

// Lists the unresolved faults, the faults that were seen and then the entries, with your own words
// for events and times.
pub fn History.report(self, name_of: fn(Event) -> Text, time_text: fn(Seconds) -> Text) -> Text {
  var lines: List<Text> = ["Unresolved faults: {@unresolved.size}"]
  for fault in @unresolved {
    since = if fault.first_time is some(time) {
      "since {time_text(time)}"
    } else {
      "first record lost, as {allowance} older ones were being carried"
    }

    lines.push("  {name_of(:fault(fault.code))}, {since}")
  }

  at_least = if @is_past_known { "" } else { "at least " }
  lines.push("Faults seen: {at_least}{@tallies.size + @untallied.size}")
  for tally in @tallies { lines.push(tally_line(tally, name_of, time_text)) }
  for code in @untallied { lines.push("  {name_of(:fault(code))}, no tally") }

  lines.push("History, oldest first:")
  carried_count = @entries.count(entry => entry is :carried(_, _))
  for entry in @entries[..carried_count] { lines.push(entry.line(name_of, time_text)) }
  if @overwritten > 0 {
    lines.push("  ({@overwritten.with_noun("event", "events")} overwritten up to here)")
  }

  for entry in @entries[carried_count..] { lines.push(entry.line(name_of, time_text)) }
  lines.join("\n")
}

fn tally_line(tally: Tally, name_of: fn(Event) -> Text, time_text: fn(Seconds) -> Text) -> Text {
  (at_least, start) = if tally.is_partial { ("at least ", "counted from") } else { ("", "first") }
  counts = "{Int(tally.count).with_noun("time")} in {Int(tally.spells).with_noun("spell")}"
  times = "{start} {time_text(tally.counted_from)}, last {time_text(tally.last_time)}"
  "  {name_of(:fault(tally.code))}, {at_least}{counts}, {times}"
}

fn Entry.line(self, name_of: fn(Event) -> Text, time_text: fn(Seconds) -> Text) -> Text {
  match self {
    :carried(code, time) => "  {time_text(time)}  {name_of(:fault(code))} (carried forward)"
    :single(event, time) => "  {time_text(time)}  {name_of(event)}"
    :folded(fold) => {
      names = fold.sequence.map(name_of).join(", ")
      (first, last) = (time_text(fold.first_time), time_text(fold.last_time))
      "  {first}  {fold.repeats.with_commas()} x [{names}] until {last}"
    }
  }
}
