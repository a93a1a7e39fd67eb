// An appliance that saves its ring as the README says to.
import faultring { Ring, image_size }

type Place = Int where 0 <= it <= 1
type Written = Int where 0 <= it <= image_size

data Appliance {
  places: [[u8; image_size]; 2] = [[0xff; image_size]; 2],

  // A power cut loses these.
  ring: Ring,
  next: Place = 0,
}

fn Appliance.save(edit self) {
  @places[@next] = @ring.save()
  @next = 1 - @next
}

fn Appliance.lose_power_while_saving(edit self, written: Written) {
  @places[@next][..written].copy_from(@ring.save()[..written])
  @start_up()
}

fn Appliance.start_up(edit self) {
  @ring = Ring.new()
  @next = 0
  for place in 0..2 {
    found = Ring.load(@places[place]) catch _ { continue }
    if found.logged > @ring.logged {
      @ring = found
      @next = 1 - place
    }
  }
}

test "two power cuts in a row don't lose the history" {
  var appliance = Appliance { ring: Ring.new() }
  appliance.ring.log(:fault(24), 10)
  appliance.save()
  for time in u32(20)..22 {
    appliance.ring.log(:note(1), time)
    appliance.lose_power_while_saving(written: 100)
  }

  expect appliance.ring.history().entries == [:single(:fault(24), 10)]
}

type Step = log(u8) | save | restart | torn_save(Written)

test "an appliance always starts with the last ring that it saved whole" (steps: List<Step>) {
  var appliance = Appliance { ring: Ring.new() }, last_saved = Ring.new().save()
  for step in steps {
    image = appliance.ring.save()
    match step {
      :log(code) => appliance.ring.log(:fault(code), u32(code))
      :save => appliance.save()
      :restart => appliance.start_up()
      :torn_save(written) => appliance.lose_power_while_saving(written)
    }

    // A torn save is whole if the bytes that it didn't reach were right already.
    if appliance.places.has(image) { last_saved = image }
    if step is :restart | :torn_save(_) { expect appliance.ring.save() == last_saved }
  }
}
