import ./fake_files { together, unlisted }
import ./naming { visible_path }
import ./sketches { Sketch, history_of, list_files, sketch }

// Gives the victims and then the healthy programs that held each location, for each episode.
fn tallies_in(history: History) -> List<Text> {
  gather(history, freezes.find(history)).evidence.map(each => {
    shares = each.tallies.map(
      tally => "{tally.victims.holding}/{tally.victims.of} {tally.healthy.holding}/{tally.healthy.of}"
    )
    "{each.location.folder else "disk"}: {shares.join(", ")}"
  })
}

test "a program counts once however many files it holds, and a repeated folder is left out" {
  history = history_of([
    sketch("a", "DDD.", "/aid/db/2027/x /aid/db/2027/y"),
    sketch("b", "DDD.", "/aid/db/2027/z"),
    sketch("c", "....", "/aid/web/index.html"),
  ])
  expect tallies_in(history) == ["/aid/db/2027: 2/2 0/1", "/aid: 2/2 1/1", "disk: 2/2 1/1"]
}

test "a program that wasn't seen, or whose files weren't, is on neither side" {
  history = history_of([
    sketch("victim", "DDD.", "/x"),
    sketch("hidden victim", "DDD.", none),
    sketch("hidden worker", "....", none),
    sketch("unsampled", "    ", ""),
  ])
  expect tallies_in(history) == ["disk: 1/1 0/0"]
}

test "a victim is judged by what it held while it was stalled" {
  var history = history_of([sketch("a", "DDDDDDDDDD", none), sketch("b", "...DDDD...", none)])
  list_files(edit history, 200, 2, unlisted(1, "/before/x"))
  list_files(edit history, 290, 2, unlisted(1, "/twice/x"))
  list_files(edit history, 400, 2, unlisted(1, "/once/x"))
  list_files(edit history, 500, 2, unlisted(1, "/twice/x"))
  list_files(edit history, 610, 2, unlisted(1, "/after/x"))
  expect tallies_in(history) == ["/twice: 1/1 0/0", "/once: 1/1 0/0", "disk: 1/1 0/0"]
}

test "a healthy program is judged by what it held at any time in the episode" {
  var history = history_of([sketch("a", "..DDDDDD..", none), sketch("b", "..........", none)])
  list_files(edit history, 0, 2, unlisted(1, "/before/x"))
  for index, folder in ["early", "middle", "late"] {
    list_files(edit history, 200 + index * 249, 2, unlisted(1, "/{folder}/x"))
  }

  list_files(edit history, 700, 2, unlisted(1, "/after/x"))
  files = ["before", "early", "middle", "late", "after"].map(folder => unlisted(1, "/{folder}/x"))
  list_files(edit history, 200, 1, together(files))
  expect tallies_in(history).sorted() == [
    "/after: 1/1 0/1",
    "/before: 1/1 0/1",
    "/early: 1/1 1/1",
    "/late: 1/1 1/1",
    "/middle: 1/1 1/1",
    "disk: 1/1 1/1",
  ]
}

test "a healthy program isn't said to lack a location because of a listing that was running out" {
  var history = history_of([
    sketch("victim", "...DDDDDDDDDD", "/nas/x"),
    sketch("healthy", ".............", none),
  ])
  list_files(edit history, 0, 2, unlisted(1, "/before/x"))
  expect tallies_in(history) == ["disk: 1/1 0/0"]
}

table File | path: Str {
  top      | "/x"
  aid      | "/aid/x"
  aid_db   | "/aid/db/x"
  aids     | "/aids/x"
  nas      | "/nas/x"
  nas_aid  | "/nas/aid/x"
}

data Plan { files: List<File>, stalls: [Bool; 3] }

fn Plan.sketch(self) -> Sketch {
  samples = @stalls.map(stalls => if stalls { "DDD." } else { "...." }).join("")
  sketch("p", samples, @files.map(file => file.path).join(" "))
}

fn Plan.holds(self, place: Str) -> Bool {
  if place == "/" {
    return @files.any(file => not file.path.starts_with("/nas/"))
  }

  @files.any(file => file.path.starts_with("{place}/"))
}

// Tries every pair of a victim and a healthy program, in every episode.
fn model_score(plans: [Plan], place: Str) -> Int {
  var score = 0
  for episode in 0..3 {
    var margin = 0
    for victim in plans.filter(plan => plan.stalls[episode]) {
      for healthy in plans.filter(plan => not plan.stalls[episode]) {
        if victim.holds(place) { margin += 1 }
        if healthy.holds(place) { margin -= 1 }
      }
    }

    if margin > 0 { score += margin }
  }

  score
}

test "from events to scores, it matches a plain model" (plans: [Plan; 5]) {
  history = history_of(plans.map(plan => plan.sketch()))
  suspects = ranking.rank(gather(history, freezes.find(history)).evidence)
  for suspect in suspects {
    place =
      visible_path(suspect.evidence.location, history.mounts.keys()) else panic("it's mounted")
    expect suspect.score == model_score(plans, place)
  }

  // A place that separates is ranked, or else a folder inside it is, with the same score.
  for place in ["/", "/aid", "/aid/db", "/aids", "/nas", "/nas/aid"] {
    score = model_score(plans, place)
    expect score == 0 or suspects.any(suspect => {
      path = visible_path(suspect.evidence.location, history.mounts.keys()) else ""
      suspect.score == score and (path == place or path.starts_with("{place}/"))
    })
  }
}
