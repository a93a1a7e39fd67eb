// Compares the ring with a plain version that's made of lists, and with the full log.
import crc
import faultring { Entry, Event, Fold, History, Ring, Seconds, Tally, Unresolved }
import random
import ./support/restarting { RestartingRing }
import ./support/workload { Stamped }

data Logged { number: Size, event: Event, is_first: Bool, time: Seconds, gap: Seconds }

// One event, or all the events of a fold.
data Group { events: List<Logged>, period: Size = 1 }

data Model {
  room: Int = 758,
  groups: List<Group> = [],
  words: Int = 0,
  carried: List<Logged> = [],
  firsts: Map<u8, Logged> = Map(),
  tallies: List<Tally> = [],  // latest first
  seen: Set<u8> = Set(),
  is_past_known: Bool = true,
  count: Size = 0,
  time: Seconds = 0,
}

fn gap_words(gap: u32) -> Int { Int(gap / 32 % 16_384 != 0) + Int(gap >= 524_288) }

fn Group.words(self) -> Int {
  first = @events[0]
  if @events.size == 1 { return 1 + gap_words(first.gap) }

  count = @events.size / @period - 1
  header = 1 + gap_words(first.gap) + Int(count / 16 % 2048 != 0) + Int(count >= 32_768)
  last = @events.last_items(@period)
  header + @period + gap_words(last[0].time -% first.time) + last[1..].sum(e => gap_words(e.gap))
}

fn has_period(events: [Logged], period: Size) -> Bool {
  for index in period..events.size {
    (a, b) = (events[index - period], events[index])
    if a.event != b.event or a.is_first != b.is_first { return false }
  }

  true
}

fn Model.log(edit self, event: Event, time: Seconds) {
  is_first = event is :fault(code) and not @firsts.has(code)
  logged = Logged { number: @count, event, is_first, time, gap: time -% @time }
  @count += 1
  @time = time
  match event {
    :note(_) => {}
    :fault(code) => {
      if is_first { @firsts[code] = logged }
      @tally(code, time, is_first)
    }
    :cleared(code) => {
      @firsts.retain((other, _) => other != code)
      @carried.retain(first => first.event != :fault(code))
    }
  }

  @insert(@groups.size, Group { events: [logged] })
  @fold()
  @make_room()
}

fn Model.tally(edit self, code: u8, time: Seconds, is_first: Bool) {
  is_partial = @seen.has(code) or not @is_past_known
  @seen.add(code)
  var tally = Tally { code, count: 1, spells: 1, counted_from: time, last_time: time, is_partial }
  if @tallies.find_where(other => other.code == code) is some(at) {
    was = @tallies.remove(at)
    tally = Tally {
      ..was,
      count: was.count + 1,
      spells: was.spells + u32(is_first),
      last_time: time,
    }
  } else if @tallies.size == 16 {
    at = @tallies.find_last_where(other => not @firsts.has(other.code)) else return
    _ = @tallies.remove(at)
  }

  @tallies.insert(0, tally)
}

fn Model.record_repair(edit self, fault: u8, note: u8, time: Seconds) -> Bool {
  @log(:note(note), time)
  size_before = @tallies.size
  if not @firsts.has(fault) { @tallies.retain(tally => tally.code != fault) }
  @tallies.size < size_before
}

fn Model.make_room(edit self) {
  while @words - gap_words(@groups[0].events[0].gap) > @room { @overwrite_oldest() }
}

fn Model.insert(edit self, at: Size, take group: Group) {
  @words += group.words()
  @groups.insert(at, group)
}

fn Model.remove(edit self, at: Size) -> Group {
  @words -= @groups[at].words()
  @groups.remove(at)
}

fn Model.fold(edit self) {
  var loose = List<Logged>()
  for group in reverse @groups.last_items(16) {
    if group.events.size > 1 {
      if loose.size == group.period
          and has_period(group.events.last_items(group.period) + loose, group.period) {
        return @merge_newest(1 + loose.size, group.period)
      }

      break
    }

    loose.insert(0, group.events[0])
  }

  for index, length in [12, 12, 12, 12, 15, 12, 14, 16] {
    if loose.size >= length and has_period(loose.last_items(length), index + 1) {
      return @merge_newest(length, index + 1)
    }
  }
}

fn Model.merge_newest(edit self, count: Size, period: Size) {
  at = @groups.size - count
  var merged = @remove(at)
  for _ in 1..count { merged.events.append(@remove(at).events) }
  merged.period = period
  @insert(at, merged)
}

fn Model.overwrite_oldest(edit self) {
  oldest = @remove(0)
  first = oldest.events[0]
  if oldest.events.size > 1 {
    for at, logged in oldest.events.last_items(oldest.period) {
      @insert(at, Group { events: [logged] })
    }
  } else if first.event is :fault(code) and @firsts.get(code) == first and @carried.size < 16 {
    @carried.push(first)
  }
}

fn Group.entry(self) -> Entry {
  if @events.size == 1 { return :single(@events[0].event, @events[0].time) }
  :folded(Fold {
    sequence: @events[..@period].map(logged => logged.event),
    repeats: @events.size / @period,
    first_time: @events[0].time,
    last_time: @events[@events.size - 1].time,
  })
}

fn Model.history(self) -> History {
  oldest = @groups[0].events[0].number
  var entries = List<Entry>(), unresolved = List<Unresolved>(), lost = List<u8>()
  for code, first in @firsts {
    if @carried.has(first) { entries.push(:carried(code, first.time)) }
    if @carried.has(first) or first.number >= oldest {
      unresolved.push(Unresolved { code, first_time: first.time })
    } else {
      lost.push(code)
    }
  }

  History {
    entries: entries + @groups.map(group => group.entry()),
    overwritten: oldest - @carried.size,
    unresolved: unresolved + lost.sorted().map(code => Unresolved { code, first_time: none }),
    tallies: @tallies,
    untallied: @seen.keys().filter(code => not @tallies.any(tally => tally.code == code)).sorted(),
    is_past_known: @is_past_known,
  }
}

test "the ring agrees with a plain version" (seed: u64) {
  set_time_limit(120s)
  var ring = Ring.new(), model = Model {}
  for index, step in workload.generate(seed, 5000) {
    ring.log(step.event, step.time)
    model.log(step.event, step.time)
    if index % 250 == 0 { expect ring.history() == model.history() }
    if step.event is :fault(code) {
      expect ring.tally(code) == model.tallies.first_where(tally => tally.code == code)
    }
  }

  expect ring.history() == model.history()
  expect ring.history().overwritten > 0
}

test "the ring agrees with the plain version through repairs and restarts" (seed: u64) {
  set_time_limit(120s)
  var rng = random.new(seed), ring = Ring.new(), model = Model {}
  for step in workload.generate(seed, 2500) {
    ring.log(step.event, step.time)
    model.log(step.event, step.time)
    if rng.below(50) != 0 { continue }

    // A long visit can drop every tally, and its notes fold.
    note = u8(rng.below(20))
    for _ in 0..[1, 1, 2, 30][rng.below(4)] {
      listed = model.tallies.map(tally => tally.code)
      fault = if rng.below(4) != 0 and rng.choice(listed) is some(code) {
        code
      } else {
        u8(rng.below(256))
      }

      expect ring.record_repair(fault, note, step.time)
        == model.record_repair(fault, note, step.time)
      if rng.below(2) == 0 { ring = Ring.load(ring.save()) }
    }

    expect ring.history() == model.history()
  }

  expect ring.history() == model.history()
}

// A ring and its model, which are given the same events.
data Pair { ring: Ring, model: Model }

fn Pair.log(edit self, event: Event, gap: Seconds) {
  time = @model.time +% gap
  @ring.log(event, time)
  @model.log(event, time)
}

// This gap needs both of its extra words, and so do nearly all of its multiples.
const widest_gap: Seconds = 0x9e37_79b9

// The padding moves the place where the ring's oldest record is cut.
fn full_pair(padding: Size) -> Pair {
  var pair = Pair { ring: Ring.new(), model: Model {} }
  for index in 0..320 {
    pair.log(
      if index % 40 == 15 { :fault(u8(index / 40)) } else { :note(u8(index % 251)) },
      widest_gap,
    )
  }

  for code in 0..padding { pair.log(:note(u8(code)), 0) }
  pair
}

test "a full ring agrees with the model as a fold passes 32,768 repeats, and is overwritten" {
  set_time_limit(120s)
  events: List<Event> = [
    :cleared(99),
    :fault(99),
    :note(1),
    :note(1),
    :fault(0),
    :note(2),
    :note(3),
    :note(4),
  ]
  sequence = events[..each(1, 2, 8)]
  usual_gap = each(0, widest_gap)
  var pair = full_pair(padding: each(0..3))
  expect pair.ring.history().overwritten > 0

  for repeat in 1..=32_790 {
    // The header gains or changes a word when its count reaches each of these.
    is_near_change = [16, 32_768, 32_784].any(count => count <= repeat <= count + 2)
    for event in sequence {
      pair.log(event, if is_near_change { widest_gap } else { usual_gap })
      if is_near_change { expect pair.ring.history() == pair.model.history() }
    }

    if is_near_change { pair.ring = Ring.load(pair.ring.save()) }
  }

  expect pair.ring.history().entries.last() is some(:folded(fold)) and fold.repeats == 32_790

  // Each of these takes one word, so the fold is cut at every place that it can be.
  for index in 0..761 {
    pair.log(:note(u8(10 + index % 200)), 1)
    if index >= 716 {
      expect Ring.load(pair.ring.save()).history() == pair.model.history()
    }
  }

  expect not pair.ring.history().entries.any(entry => entry is :folded(_))
}

test "a sequence that repeats for months pushes out only a few events" (seed: u64) {
  set_time_limit(120s)
  var rng = random.new(seed)
  for period in 1..=8 {
    sequence = List.filled_by(period, _ => {
      code = u8(rng.below(256))
      [Event.note(code), :fault(code), :cleared(code)][rng.below(3)]
    })

    var ring = Ring.new(), time = Seconds(0)
    for index in 0..758 { ring.log(:note(u8(index % 251)), time) }
    for index in 0..3000 {
      time += u32(rng.below(7200))
      ring.log(sequence[index % period], time)
    }

    // A first repeat may stand alone, before at most 15 more events, and each takes two words. The
    // header takes three, and the long gap after it one more.
    expect ring.history().overwritten <= 2 * (period + 15) + 4
  }
}

// This knows nothing of when the ring folds or overwrites, so it can't share a mistake about that.
test "after the carried records, the history is exactly the end of the full log" (seed: u64) {
  run = workload.generate(seed, 5000)
  var ring = Ring.new()
  for step in run { ring.log(step.event, step.time) }

  history = ring.history()
  var at = history.overwritten
  for entry in history.entries {
    original = run[at..at + entry.event_count()]
    match entry {
      :carried(code, time) => {
        last_clear = run.find_last_where(step => step.event == :cleared(code)) else -1
        expect run[last_clear + 1..].first_where(step => step.event == :fault(code))?.time == time
      }
      :single(event, time) => expect original == [Stamped { event, time }]
      :folded(fold) => {
        var events = List<Event>()
        entry.expand(event => events.push(event))
        expect events == original.map(step => step.event)
        expect fold.first_time == original[0].time and fold.last_time == original.last()?.time
      }
    }

    at += original.size
  }

  expect at == run.size
}

// The words of one record, as core/record.stet describes them.
fn words_for(label: u32, gap: u32, count: u32 = 0) -> List<u16> {
  extras: [(u32, u32); 4] = [
    (0xc000, gap >> 19),
    (0x8000, gap / 32 % 16_384),
    (0xf800, count >> 15),
    (0xf000, count / 16 % 2048),
  ]
  extras.filter(((_, bits)) => bits != 0).map(((tag, bits)) => u16(tag + bits))
    + [u16(label + count % 16 * 32 + gap % 32)]
}

fn Logged.words(self, gap: Seconds) -> List<u16> {
  (kind, code): (u32, u8) = match @event {
    :note(code) => (0, code)
    :fault(code) => (if @is_first { 1 } else { 2 }, code)
    :cleared(code) => (3, code)
  }

  words_for(kind * 8192 + u32(code) * 32, gap)
}

// What the version before tallies would have saved, if its circle began at `start`.
fn Model.old_image(self, start: Size) -> [u8; 2048] {
  start_time = @groups[0].events[0].time
  var words = List<u16>(), time = start_time
  for group in @groups {
    if group.events.size > 1 {
      count = u32(group.events.size / group.period - 1)
      words += words_for(0xe000 + u32(group.period - 1) * 512, group.events[0].time -% time, count)
      time = group.events[0].time
    }

    for logged in group.events.last_items(group.period) {
      words += logged.words(logged.time -% time)
      time = logged.time
    }
  }

  var image = [u8(0); 2048]
  image[..4].copy_from("FHR1")
  image.store_le64(8, u64(@count))
  image.store_le32(16, start_time)
  image.store_le16(20, u16(start))
  image.store_le16(22, u16(words.size))
  for code, _ in @firsts { image[24 + code / 8] |= u8(1) << (code % 8) }
  for slot, first in @carried {
    if first.event is :fault(code) { image[56 + slot] = code }
    image.store_le32(72 + 4 * slot, first.time)
  }

  image[136] = u8(@carried.size)
  for index, word in words { image.store_le16(192 + 2 * ((start + index) % 928), word) }
  image.store_le32(4, crc.crc32(0, image[8..]))
  image
}

// An old image has no tallies, and only shows the faults that are unresolved or in its records.
fn Model.forget_tallies(edit self) {
  @tallies = []
  @is_past_known = false
  @seen = Set.of(@firsts.keys())
  for group in @groups {
    for logged in group.events {
      if logged.event is :fault(code) { @seen.add(code) }
    }
  }
}

fn Model.update_firmware(edit self) {
  @forget_tallies()
  @room = 758
  @make_room()
}

test "reading an image of either version shows every record that was saved in it" (seed: u64) {
  set_time_limit(120s)
  var rng = random.new(seed), ring = Ring.new(), model = Model {}, old_model = Model { room: 922 }
  for index, step in workload.generate(seed, 4000) {
    ring.log(step.event, step.time)
    model.log(step.event, step.time)
    old_model.log(step.event, step.time)
    if index % 400 != 0 { continue }

    expect History.read(ring.save()) == model.history()
    old_model.forget_tallies()
    expect History.read(old_model.old_image(start: rng.below(928))) == old_model.history()
  }
}

test "an old image opens as the plain version does, and goes on like it" (seed: u64) {
  set_time_limit(120s)
  var rng = random.new(seed), model = Model { room: 922 }
  run = workload.generate(seed, 5000)
  update_at = 1 + rng.below([500, 4000, 4000][rng.below(3)])
  for step in run[..update_at] { model.log(step.event, step.time) }

  var ring = Ring.load(model.old_image(start: rng.below(928)))
  model.update_firmware()
  for index, step in run[update_at..] {
    if index % 100 == 0 {
      expect ring.history() == model.history()
      ring = Ring.load(ring.save())
    }

    ring.log(step.event, step.time)
    model.log(step.event, step.time)
  }

  expect ring.history() == model.history()
}

test "an old record that's cleared at the very end takes no slot from those after it" {
  var model = Model { room: 922 }
  for code in u8(0)..17 { model.log(:fault(code), code) }
  for index in 0..904 { model.log(:note(u8(index % 200)), 20) }
  model.log(:cleared(0), 20)
  expect Ring.load(model.old_image(start: 900)).history().entries[..16]
    == List.filled_by(16, slot => Entry.carried(u8(slot + 1), u32(slot + 1)))
}

test "a fault is seen if an old image has it at all, and a clearing alone doesn't count" {
  var model = Model { room: 922 }
  model.log(:fault(1), 0)  // This is overwritten before the save.
  model.log(:fault(2), 0)  // So is this, which leaves only its second occurrence.
  for event in [Event.fault(2), :cleared(2), :cleared(1), :fault(3), :cleared(3)] {
    model.log(event, 0)
  }

  for index in 0..917 { model.log(:note(u8(index % 200)), 20) }

  history = Ring.load(model.old_image(start: 0)).history()
  expect history.entries.all(entry => entry is :single(:note(_), _)) and history.untallied == [2, 3]
}

test "after an old image, a repair drops a tally once there is one" {
  var model = Model { room: 922 }, restarting = RestartingRing.new()
  model.log(:fault(7), 10)
  model.log(:cleared(7), 20)
  model.log(:cleared(9), 25)
  restarting.ring = Ring.load(model.old_image(start: 0))
  expect not restarting.record_repair(fault: 7, note: 200, time: 30)

  restarting.log(:fault(7), 40)
  restarting.log(:cleared(7), 50)
  expect restarting.record_repair(fault: 7, note: 200, time: 60)
  expect restarting.ring.logged == 7
  expect restarting.seen() == ["Faults seen: at least 1", "  fault 7, no tally"]
}
