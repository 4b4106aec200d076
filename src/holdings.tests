fn disks(names: Str) -> Set<Location> {
  Set.of(names.words().map(name => Location { file_system: :device(name) }))
}

fn Holdings.times(self, name: Str) -> Text {
  all = @by_location()
  held = all.get(Location { file_system: :device(name) }) else return "never"
  held.map(span => "{span.from}-{span.to}").join(" ")
}

test "a location is held from the listing that has it to the first that doesn't" {
  var holdings = Holdings.new(30)
  holdings.add_listing(0, disks("a b"))
  holdings.repeat_listing(10)
  holdings.add_listing(20, disks("b"))
  holdings.add_listing(30, disks("a b"))
  expect holdings.times("a") == "0-20 30-60"
  expect holdings.times("b") == "0-60"
  expect holdings.times("c") == "never"
}

test "nothing is known once the last listing is too old" {
  var holdings = Holdings.new(30)
  expect not holdings.are_known(Span { from: 0, to: 1000 })

  holdings.add_listing(0, disks("a b"))
  holdings.add_listing(500, disks("b"))
  expect holdings.times("a") == "0-30"
  expect holdings.times("b") == "0-30 500-530"
  expect holdings.are_known(Span { from: 20, to: 400 })
  expect not holdings.are_known(Span { from: 30, to: 400 })
}
