import ./sketches { first_owner }

fn stall(pid: Int, from: Time, to: Time) -> Stall { Stall { id: first_owner(pid), from, to } }

fn outline(stalls: [Stall]) -> Text {
  group(stalls)
    .map(
      episode => "{episode.span.from}-{episode.span.to} {episode.stalls.map(each => each.id.pid)}"
    )
    .join(", ")
}

expect outline([]) == ""

test "a chain of overlaps makes one episode, in whatever order the stalls come" {
  expect outline([stall(3, 25, 40), stall(1, 0, 15), stall(2, 10, 30)]) == "0-40 [1, 2, 3]"
}

test "a short stall inside a long one doesn't end the episode" {
  expect outline([stall(1, 0, 100), stall(2, 10, 20), stall(2, 50, 60)]) == "0-100 [1, 2, 2]"
}

test "stalls that only touch are separate episodes" {
  expect outline([stall(1, 0, 10), stall(2, 10, 20)]) == "0-10 [1], 10-20 [2]"
}
