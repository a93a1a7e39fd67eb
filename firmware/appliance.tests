import ../tests/support/damage { flip_bit }
import ../tests/support/real_images { three_events }
import ../tests/support/workload { noise }

type Written = Int where 0 <= it <= image_size

shared type FakeMemory {
  places: [[u8; image_size]; 2] = [[0xff; image_size]; 2],
  bytes_until_cut: Size? = none,
}

FakeMemory is Memory {
  fn read(self, place: Place) -> [u8; image_size] { @places[place] }

  fn write(edit self, place: Place, image: [u8; image_size]) {
    written = min(@bytes_until_cut else image_size, image_size)
    @places[place][..written].copy_from(image[..written])
    @bytes_until_cut = @bytes_until_cut.map(left => left - written)
  }
}

with Memory = FakeMemory {}

fn Appliance.restart(edit self) {
  Memory.bytes_until_cut = none
  self = Appliance.start_up()
}

fn Appliance.lose_power_while_saving(edit self, written: Written) {
  Memory.bytes_until_cut = written
  @save()
  @restart()
}

test "two power cuts in a row don't lose the history" {
  var appliance = Appliance.start_up()
  appliance.raise(24, 10)
  appliance.save()
  for time in u32(20)..22 {
    appliance.note(1, time)
    appliance.lose_power_while_saving(written: 100)
  }

  expect appliance.ring.history().entries == [:single(:fault(24), 10)]
}

type Step = log(u8) | save | restart | torn_save(Written)

test "an appliance always starts with the last ring that it saved whole" (steps: List<Step>) {
  var appliance = Appliance.start_up(), last_saved = Ring.new().save()
  for step in steps {
    image = appliance.ring.save()
    match step {
      :log(code) => appliance.ring.log(:fault(code), u32(code))
      :save => appliance.save()
      :restart => appliance.restart()
      :torn_save(written) => appliance.lose_power_while_saving(written)
    }

    // A torn save is whole if the bytes that it didn't reach were right already.
    if Memory.places.has(image) { last_saved = image }
    if step is :restart | :torn_save(_) { expect appliance.ring.save() == last_saved }
  }
}

fn Appliance.have_spell(edit self, fault: Fault, time: Seconds) {
  @raise(fault, time)
  @clear(fault, time + 10)
}

test "a lockout lasts from the third spell until its own repair, through 16 other faults" {
  var appliance = Appliance.start_up()
  appliance.have_spell(24, 10)
  appliance.have_spell(24, 30)
  expect not appliance.is_locked_out(24)
  appliance.raise(24, 50)
  expect appliance.is_locked_out(24)
  appliance.clear(24, 60)
  for fault in u8(1)..=16 {
    appliance.have_spell(fault, 100 * u32(fault))
    appliance.save()
    appliance.restart()
    expect appliance.is_locked_out(24)
  }

  appliance.repair(7, note: 200, time: 2000)
  expect appliance.is_locked_out(24)
  appliance.repair(24, note: 200, time: 2100)
  expect not appliance.is_locked_out(24)
  appliance.restart()
  expect not appliance.is_locked_out(24)

  appliance.have_spell(24, 2200)
  appliance.have_spell(24, 2300)
  expect not appliance.is_locked_out(24)
  appliance.raise(24, 2400)
  expect appliance.is_locked_out(24)
}

// There are few of these, so that steps often name the same one.
type Watched = u8 where it < 3

type Happening =
  | raise(Watched)
  | clear(Watched)
  | spells(Watched)
  | repair(Watched)
  | crowd(are_cleared: Bool)
  | noise
  | save
  | restart

fn Appliance.go_through(edit self, happening: Happening) {
  match happening {
    :raise(fault) => @raise(fault, 0)
    :clear(fault) => @clear(fault, 0)
    :spells(fault) => for _ in 0..2 { @have_spell(fault, 0) }
    :repair(fault) => @repair(fault, note: 200, time: 0)
    :crowd(are_cleared) => for fault in u8(100)..120 {
      @raise(fault, 0)
      if are_cleared { @clear(fault, 0) }
    }
    :noise => for step in noise(800, from: 0, gap: 0) {
      :note(code) = step.event else panic("noise is only notes")
      @note(code, step.time)
    }
    :save => @save()
    :restart => @restart()
  }
}

test "only a fault's repair ends its lockout, and only spells since then begin one" (
  happenings: List<Happening>,
) {
  var appliance = Appliance.start_up(), spells = [0; 3]
  for happening in happenings {
    before = appliance.ring
    was_locked = List.filled_by(3, fault => appliance.is_locked_out(u8(fault)))
    appliance.go_through(happening)
    if happening is :raise(fault) | :spells(fault) {
      spells[fault] += Int(not before.is_unresolved(fault)) + Int(happening is :spells(_))
    }

    if happening is :repair(fault) { spells[fault] = 0 }
    for fault in u8(0)..3 {
      if was_locked[fault] and happening != :repair(fault) { expect appliance.is_locked_out(fault) }
      if spells[fault] < 3 { expect not appliance.is_locked_out(fault) }
    }
  }
}

test "a lockout is saved as it begins" {
  var appliance = Appliance.start_up()
  appliance.have_spell(24, 10)
  appliance.have_spell(24, 30)
  appliance.raise(24, 50)
  appliance.restart()
  expect appliance.is_locked_out(24)
  expect "{appliance.ring.history()}".ends_with("00:00:50  fault 24\n  day 0 00:00:50  fault 152")
}

test "a repair clears a fault that's still unresolved, and then its lock code" {
  var appliance = Appliance.start_up()
  appliance.have_spell(24, 10)
  appliance.have_spell(24, 30)
  appliance.raise(24, 50)
  appliance.repair(24, note: 200, time: 70)
  expect appliance.lockouts().is_empty() and appliance.ring.logged == 10
  expect "{appliance.ring.history()}" == """
    Unresolved faults: 0
    Faults seen: 2
      fault 24, no tally
      fault 152, no tally
    History, oldest first:
      day 0 00:00:10  fault 24
      day 0 00:00:20  cleared 24
      day 0 00:00:30  fault 24
      day 0 00:00:40  cleared 24
      day 0 00:00:50  fault 24
      day 0 00:00:50  fault 152
      day 0 00:01:10  cleared 24
      day 0 00:01:10  note 200
      day 0 00:01:10  cleared 152
      day 0 00:01:10  note 200
    """
}

test "a lockout that earlier firmware read from the tally survives the update" {
  var earlier = Ring.new()
  for _ in 0..3 {
    earlier.log(:fault(24), 0)
    earlier.log(:cleared(24), 0)
  }

  Memory.places[0] = earlier.save()

  var appliance = Appliance.start_up()
  appliance.go_through(:crowd(true))
  expect appliance.is_locked_out(24) and appliance.ring.tally(24) is none
}

test "an old image outlasts the first save, and its spells don't count toward a lockout" {
  Memory.places[0].copy_from(three_events)
  var appliance = Appliance.start_up()
  expect Memory.write never called
  appliance.save()
  expect Memory.places[0][..] == three_events

  appliance.have_spell(7, 40)
  appliance.have_spell(7, 60)
  expect not appliance.is_locked_out(7)
  appliance.raise(7, 80)
  expect appliance.is_locked_out(7)
  expect "{appliance.ring.history()}".starts_with("""
    Unresolved faults: 3
      fault 24, since day 0 00:00:10
      fault 7, since day 0 00:01:20
      fault 135, since day 0 00:01:20
    Faults seen: at least 3
    """)
}

test "with 15 faults and one lockout at a time, each begins at its third spell" {
  var appliance = Appliance.start_up()
  for _ in 0..2 {
    for fault in u8(0)..15 {
      for time in u32(0)..2 { appliance.have_spell(fault, time) }
    }

    for fault in u8(0)..15 {
      expect not appliance.is_locked_out(fault)
      appliance.have_spell(fault, 0)
      expect appliance.is_locked_out(fault)
      appliance.repair(fault, note: 200, time: 0)
    }
  }
}

test "with 16 faults, a lock code takes another fault's tally and delays its lockout" {
  var appliance = Appliance.start_up()
  for start in [u32(0), 2000] {
    for fault in u8(1)..=16 { appliance.have_spell(fault, start + 100 * u32(fault)) }
  }

  appliance.have_spell(1, 4000)
  expect appliance.is_locked_out(1) and appliance.ring.tally(2) is none

  appliance.repair(1, note: 200, time: 4100)
  for time in [u32(4200), 4300] {
    appliance.have_spell(2, time)
    expect not appliance.is_locked_out(2)
  }

  appliance.have_spell(2, 4400)
  expect appliance.is_locked_out(2)
  expect "{appliance.ring.history()}".contains(
    "\n  fault 2, at least 3 times in 3 spells, counted from day 0 01:10:00, last day 0 01:13:20\n"
  )
}

test "a lockout begins and lasts when there's no tally or slot left for its own code" {
  var appliance = Appliance.start_up()
  appliance.go_through(:spells(0))
  for fault in u8(1)..=15 { appliance.raise(fault, 0) }
  appliance.raise(0, 0)
  appliance.go_through(:noise)
  appliance.save()
  appliance.restart()
  expect appliance.ring.tally(128) is none and appliance.is_locked_out(0)
  appliance.repair(0, note: 200, time: 0)
  expect not appliance.is_locked_out(0)
}

fn locked_out_and_saved() -> Appliance {
  var appliance = Appliance.start_up()
  for time in [u32(10), 30, 50] { appliance.have_spell(24, time) }
  appliance.save()
  appliance
}

// Returns the appliance that would start if this bit went bad, and leaves the memory as it is.
fn start_with_bad_bit(place: Place, bit: Size) -> Appliance {
  var places = Memory.places
  flip_bit(edit places[place], bit)
  with Memory = FakeMemory { places } { Appliance.start_up() }
}

test "a bad bit in either place doesn't undo a repair" {
  var appliance = locked_out_and_saved()
  appliance.repair(24, note: 200, time: 70)
  place = each(0..2)
  for bit in 0..8 * image_size by 7 {
    started = start_with_bad_bit(place, bit)
    expect started.ring.history().entries.has(:single(:note(200), 70))
    expect started.ring.tally(24) is none and not started.is_locked_out(24)
  }
}

test "a power cut at any byte of a repair's saving leaves the ring from before it or after it" {
  set_time_limit(120s)
  before = locked_out_and_saved()
  places = Memory.places
  var after = copy before
  after.repair(24, note: 200, time: 70)
  for written in 0..=2 * image_size {
    var appliance = copy before
    Memory.places = places
    Memory.bytes_until_cut = written
    appliance.repair(24, note: 200, time: 70)
    appliance.restart()
    expect appliance.ring.save() == after.ring.save()
      or (written < image_size and appliance.ring.save() == before.ring.save())
  }
}

fn Appliance.lockouts(self) -> List<u8> {
  List.filled_by(128, fault => u8(fault)).filter(fault => @is_locked_out(fault))
}

test "damage to one place never undoes a repair or a lockout" (
  happenings: List<Happening>,
  bit: u16,
) {
  var appliance = Appliance.start_up(), logged_by_last_repair = 0
  for happening in happenings {
    appliance.go_through(happening)
    if happening is :repair(_) { logged_by_last_repair = appliance.ring.logged }
    for place in 0..2 {
      started = start_with_bad_bit(place, Int(bit) % (8 * image_size))
      expect started.ring.logged >= logged_by_last_repair
      expect started.lockouts() == appliance.lockouts()
    }
  }
}
