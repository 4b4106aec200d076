import ./sketches { first_owner }
import ./spans { Time }

fn onset(last_working: Time?, from: Time) -> Stall {
  Stall { id: first_owner(1), from, to: 9000, last_working }
}

test "a program that worked on after another had stalled is a follower" {
  expect assign([onset(0, 100), onset(101, 200), onset(700, 800)]) == [:first, :followed, :followed]
}

test "programs that stall between the same two samples can't be told apart" {
  expect assign([onset(0, 100), onset(1, 101), onset(200, 300)])
    == [:maybe_first, :maybe_first, :followed]
}

test "a program that was seen late, because its sampler was blocked, may have been first" {
  expect assign([onset(900, 1000), onset(500, 4000)]) == [:maybe_first, :maybe_first]
  expect assign([onset(900, 1000), onset(none, 4000)]) == [:maybe_first, :maybe_first]
}

expect assign([onset(none, 0)]) == [:first]
