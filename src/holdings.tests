import ./locations { Location }

fn disks(names: Str) -> Held<Location> {
  Held { items: Set.of(names.words().map(name => Location { file_system: :device(name) })) }
}

fn times(holdings: Holdings<Location>, name: Str) -> Text {
  all = holdings.by_item()
  held = all.get(Location { file_system: :device(name) }) else return "never"
  held.map(span => "{span.from}-{span.to}").join(" ")
}

test "a location is held from the listing that has it to the first that doesn't" {
  var holdings = Holdings<Location>.new(30)
  holdings.add_listing(0, disks("a b"))
  holdings.add_listing(10, Held { items: none })
  holdings.add_listing(20, disks("b"))
  holdings.add_listing(30, disks("a b"))
  expect times(holdings, "a") == "0-20 30-60"
  expect times(holdings, "b") == "0-60"
  expect times(holdings, "c") == "never"
}

test "nothing is known once the last listing is too old" {
  var holdings = Holdings<Location>.new(30)
  expect not holdings.are_known(Span { from: 0, to: 1000 })

  holdings.add_listing(0, disks("a b"))
  holdings.add_listing(500, disks("b"))
  expect times(holdings, "a") == "0-30"
  expect times(holdings, "b") == "0-30 500-530"
  expect holdings.are_known(Span { from: 20, to: 400 })
  expect not holdings.are_known(Span { from: 30, to: 400 })
}

// What a tick brings: no listing, or one that has the disk, lacks it, or is the same as the last.
type Tick = nothing | with_disk | without_disk | same

test "at each moment, a location is held if the latest listing has it and isn't too old" {
  max_age = each(1, 2, 3)
  disk = Location { file_system: :device("a") }
  for pattern in 0..4.pow(6) {
    var holdings = Holdings<Location>.new(max_age), has_disk = false, age = max_age
    var expected = List<(Bool, Bool)>()
    for time in 0..10 {
      tick = Tick.all[pattern / 4.pow(time) % 4]
      if tick is :with_disk | :without_disk {
        has_disk = tick is :with_disk
        holdings.add_listing(time, disks(if has_disk { "a b" } else { "b" }))
      }

      if tick is :same { holdings.add_listing(time, Held { items: none }) }
      age = if tick is :nothing { age + 1 } else { 0 }
      expected.push((age < max_age, age < max_age and has_disk))
    }

    all = holdings.by_item()
    held = copy all.get(disk) else []
    for index in 1..held.size { expect held[index - 1].to <= held[index].from }
    expect held.all(span => span.length() > 0)
    for time, (is_known, is_held) in expected {
      expect holdings.are_known(Span { from: time, to: time + 1 }) == is_known
      expect held.any(span => span.from <= time < span.to) == is_held
    }
  }
}
