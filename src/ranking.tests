fn tally(victims: (Size, Size), healthy: (Size, Size)) -> Tally {
  Tally {
    episode: 0,
    victims: Share { holding: victims.0, of: victims.1 },
    healthy: Share { holding: healthy.0, of: healthy.1 },
  }
}

fn folder(name: Str, tallies: List<Tally>) -> Evidence {
  location = Location { file_system: :device("8:1"), folder: name }
  Evidence { location, tallies }
}

fn order(evidence: [Evidence]) -> Text {
  rank(evidence).map(each => "{each.evidence.location.folder else ""}={each.score}").join(" ")
}

test "the slightest separation beats a folder that everyone holds" {
  everyone = folder("/usr", [tally((1000, 1000), (1001, 1001))])
  slight = folder("/aid", [tally((1, 1000), (1, 1001))])
  expect order([everyone, slight]) == "/aid=1 /usr=0"
}

test "two disks that stall in turn don't cancel out" {
  everyone = tally((2, 2), (2, 2))
  guilty = tally((2, 2), (0, 2))
  innocent = tally((0, 2), (2, 2))
  evidence = [
    folder("/usr", [everyone, everyone]),
    folder("/a", [guilty, innocent]),
    folder("/b", [innocent, guilty]),
  ]
  expect order(evidence) == "/a=4 /b=4 /usr=0"
}

// In total, /tmp is held by 5 of 6 victims and by 1 of 6 healthy programs.
test "totals can't make a folder look guilty that's held equally in each episode" {
  misleading = folder("/tmp", [tally((5, 5), (1, 1)), tally((0, 1), (0, 5))])
  expect order([misleading, folder("/aid", [tally((1, 5), (0, 1))])]) == "/aid=1 /tmp=0"
}

test "with nobody healthy, what most victims hold comes first, and then the narrowest" {
  evidence = [
    folder("/home/ann", [tally((1, 3), (0, 0))]),
    folder("/aid", [tally((3, 3), (0, 0))]),
    folder("/aid/db", [tally((3, 3), (0, 0))]),
  ]
  expect order(evidence) == "/aid/db=0 /aid=0 /home/ann=0"
}
