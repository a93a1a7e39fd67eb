// Rewrites the newest records of a tape as a fold, which is a header and then the last repeat.
import ./record { Count, Period, Record, max_period }
import ./tape { Tape }

// The tape has to end with this many repeats of a sequence.
pub fn start(edit tape: Tape, period: Period, repeats: Size) {
  before_last_repeat(edit tape, period, (edit earlier) => {
    var first = Record {}
    for _ in 0..(repeats - 1) * period { first = earlier.pop() }
    earlier.push(Record.header(period, u32(repeats - 1), first.gap))
  })
}

// The tape has to end with a fold and one more repeat of it. Returns the header's new count.
pub fn extend(edit tape: Tape, period: Period) -> Count {
  var count = u32(0)
  before_last_repeat(edit tape, period, (edit earlier) => {
    for _ in 0..period { _ = earlier.pop() }
    header = earlier.pop()
    count = header.count + 1
    earlier.push(Record { ..header, count })
  })

  count
}

// Sets the last repeat aside while the records before it are rewritten, and keeps its times.
inline fn before_last_repeat(edit tape: Tape, period: Period, rewrite: fn(edit Tape)) {
  var last_repeat = [Record {}; max_period]
  for index in reverse 0..period { last_repeat[index] = tape.pop() }
  began_at = tape.end_time +% last_repeat[0].gap

  rewrite(edit tape)

  last_repeat[0].gap = began_at -% tape.end_time
  for record in last_repeat[..period] { tape.push(record) }
}
