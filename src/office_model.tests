// Makes up offices whose programs stall, go unseen and change their files, and works out the slow
// way what the report's two tables should say. It takes the freezes as found, since those are
// proved.
import random { Rng }
import ./freezes { Freeze }
import ./history { History }
import ./recording { Event }
import ./sketches { history_of, listing_of, sketch }
import ./spans { Span }

const ticks = 30
const programs = 5
const files: List<Text> = ["/aid/x", "/log/x", "/nas/aid/x"]

data Place { name: Text, files: List<Text> }

const places: List<Place> = [
  Place { name: "folder /aid", files: ["/aid/x"] },
  Place { name: "folder /log", files: ["/log/x"] },
  Place { name: "folder /nas/aid", files: ["/nas/aid/x"] },
  Place { name: "file system /", files: ["/aid/x", "/log/x"] },
  Place { name: "file system /nas", files: ["/nas/aid/x"] },
]

data Listed { pid: Int, at: Int, files: List<Text> }

pub data Office { history: History, listings: List<Listed> }

// Each is a run of one of the marks, as long as a tick or as long as several.
fn runs_of(marks: Str, edit rng: Rng) -> Text {
  var runs = ""
  while runs.size < ticks {
    at = rng.below(marks.size)
    runs += marks[at..at + 1].repeat(1 + rng.below(5))
  }

  runs.first_bytes(ticks)
}

pub fn make_office(edit rng: Rng) -> Office {
  var history =
    history_of(List.filled_by(programs, _ => sketch("p", runs_of(".....DD ", edit rng), none)))
  var listings = List<Listed>()
  for pid in 1..=programs {
    var open = List<Text>()
    for tick, mark in runs_of("LL ", edit rng).bytes {
      if mark == ' ' { continue }
      if tick == 0 or rng.below(3) == 0 { open = files.filter(_ => rng.below(3) == 0) }
      at = tick * 100
      history.add(Event { at, pid, saw: :files(listing_of(open.join(" "))) })
      listings.push(Listed { pid, at, files: open })
    }
  }

  Office { history, listings }
}

// Whether the program held the place at each 50 ms of the span, or none where no listing stood.
fn Office.holds(self, pid: Int, place: Place, span: Span) -> List<Bool?> {
  List.filled_by(span.length() / 50, step => {
    time = span.from + step * 50
    latest = try @listings.last_where(each => each.pid == pid and each.at <= time)
    if time - latest.at >= 350 { none } else { latest.files.any(file => place.files.has(file)) }
  })
}

// Whether each of those that can be compared in one episode held one place.
data Sides { victims: List<Bool>, healthy: List<Bool> }

fn Office.sides(self, place: Place, freeze: Freeze) -> Sides {
  Sides {
    victims: freeze.victims
      .map(victim => @holds(victim.pid, place, victim.span))
      .filter(times => times.any(held => held is not none))
      .map(times => times.has(true)),
    healthy: freeze.healthy
      .map(pid => @holds(pid, place, freeze.span))
      .filter(times => times.count(held => held is not none) > times.count(held => held is none))
      .map(times => times.has(true)),
  }
}

fn Sides.margin(self) -> Int {
  var margin = 0
  for victim in @victims {
    for healthy in @healthy {
      if victim and not healthy { margin += 1 }
      if healthy and not victim { margin -= 1 }
    }
  }

  margin
}

fn counts(episodes: [Sides]) -> Text {
  victims = episodes.flat_map(sides => sides.victims)
  healthy = episodes.flat_map(sides => sides.healthy)
  "{victims.count(held => held)} of {victims.size} {healthy.count(held => held)} of {healthy.size}"
}

// Gives each row, with single spaces and without its mount, and the row's score.
pub fn Office.rows(self, min_victims: Int) -> Map<Text, Int> {
  episodes = freezes.find(@history).filter(freeze => freeze.victims.size >= min_victims)
  var rows = Map<Text, Int>()
  for place in places {
    all = episodes.map(freeze => @sides(place, freeze))
    separated = all.filter(sides => sides.margin() > 0)
    score = separated.sum(sides => sides.margin())
    if score > 0 {
      percent = 100 * score / all.sum(sides => sides.victims.size * sides.healthy.size)
      rows["{percent}% {separated.size} of {all.size} {counts(separated)} {place.name}"] = score
    } else if all.any(sides => sides.victims.has(true)) {
      rows["{counts(all)} {place.name}"] = 0
    }
  }

  rows
}
