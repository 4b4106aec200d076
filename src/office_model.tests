// Makes up offices whose programs stall, go unseen and change their files, and works out the slow
// way what the report's two tables should say. It takes the freezes as found, since those are
// proved.
import random { Rng }
import ./fake_files { listing_of }
import ./freezes { Freeze }
import ./history { History }
import ./locations { Listing, Mount, OpenPath }
import ./sketches { history_of, list_files, sketch }
import ./spans { Span }

const ticks = 30
const programs = 5
const files: List<Text> = ["/aid/x", "/log/x", "/nas/aid/x", "/nas/pay/x"]

// These all have one device number. /nas stands for whichever of them a listing has. Two have the
// same source as another, as a mount in a container does.
table Share | point: Str | kind: Str | source: Str     | server: Str {
  boxed     | "/data"    | "nfs4"    | "alpha:/share"  | "alpha"
  alpha     | "/alpha"   | "nfs4"    | "alpha:/share"  | "alpha"
  beta      | "/beta"    | "nfs4"    | "beta:/share"   | "beta"
  alpha_old | "/old"     | "nfs"     | "alpha:/old"    | "alpha"
  docs      | "/docs"    | "cifs"    | "//gamma/docs"  | "//gamma/docs"
  scans     | "/scans"   | "cifs"    | "//gamma/scans" | "//gamma/scans"
  papers    | "/papers"  | "cifs"    | "//gamma/docs"  | "//gamma/docs"
}

data Place { name: Text, files: List<Text> }

const places: List<Place> = [
  Place { name: "folder /aid", files: ["/aid/x"] },
  Place { name: "folder /log", files: ["/log/x"] },
  Place { name: "folder /nas/aid", files: ["/nas/aid/x"] },
  Place { name: "folder /nas/pay", files: ["/nas/pay/x"] },
  Place { name: "file system /", files: ["/aid/x", "/log/x"] },
  Place { name: "file system /nas", files: ["/nas/aid/x", "/nas/pay/x"] },
]

data Listed { pid: Int, at: Int, files: List<Text>, share: Share }

fn Listed.has_share(self) -> Bool { @files.any(file => file.starts_with("/nas/")) }

fn Listed.listing(self) -> Listing {
  local = listing_of(@files.filter(file => not file.starts_with("/nas/")).join(" "))
  var paths = local.paths, mounts = local.mounts.filter(mount => mount.point == "/")
  if @has_share() {
    id = 45 + Int(@share)
    point = @share.point
    for file in @files.filter(each => each.starts_with("/nas/")) {
      paths.push(OpenPath { path: file.replace("/nas", point), mount: id })
    }

    mounts.push(Mount {
      id,
      device: "0:52",
      root: "/",
      point,
      kind: @share.kind,
      source: @share.source,
    })
  }

  Listing { paths, mounts }
}

pub data Office { history: History, listings: List<Listed> }

// Each is a run of one of the marks, as long as a tick or as long as several.
fn runs_of(marks: Str, edit rng: Rng) -> Text {
  var runs = ""
  while runs.size < ticks {
    at = rng.below(marks.size)
    runs += marks[at..at + 1].repeat(1 + rng.below(5))
  }

  runs.first_bytes(ticks)
}

fn any_share(edit rng: Rng) -> Share { Share.all[rng.below(Share.all.size)] }

pub fn make_office(edit rng: Rng) -> Office {
  var history =
    history_of(List.filled_by(programs, _ => sketch("p", runs_of(".....DD ", edit rng), none)))
  var listings = List<Listed>()
  mounted = List.filled_by(ticks / 6, _ => any_share(edit rng))
  for pid in 1..=programs {
    var open = List<Text>()
    for tick, mark in runs_of("LL ", edit rng).bytes {
      if mark == ' ' { continue }
      if tick == 0 or rng.below(3) == 0 { open = files.filter(_ => rng.below(3) == 0) }
      share = if rng.below(10) == 0 { any_share(edit rng) } else { mounted[tick / 6] }
      listed = Listed { pid, at: tick * 100, files: open, share }
      list_files(edit history, listed.at, pid, listed.listing())
      listings.push(listed)
    }
  }

  Office { history, listings }
}

// The listing that stood at each 50 ms of the span, leaving out the times at which none did.
fn Office.standing(self, pid: Int, span: Span) -> List<Listed> {
  List.filled_by(span.length() / 50, step => span.from + step * 50).filter_map(time => {
    latest = try @listings.last_where(each => each.pid == pid and each.at <= time)
    if time - latest.at >= 350 { none } else { latest }
  })
}

// The listings of each of those that can be compared in one episode.
data Compared { victims: List<List<Listed>>, healthy: List<List<Listed>> }

fn Office.compared(self, freeze: Freeze) -> Compared {
  Compared {
    victims: freeze.victims
      .map(victim => @standing(victim.id.pid, victim.span))
      .filter(listings => not listings.is_empty()),
    healthy: freeze.healthy
      .map(id => @standing(id.pid, freeze.span))
      .filter(listings => listings.size * 50 > freeze.span.length() / 2),
  }
}

fn shares_of(holders: [List<Listed>]) -> List<Share> {
  holders.flat_map(listings => listings.filter(each => each.has_share()).map(each => each.share))
}

fn Compared.has_server_of(self, other: Compared) -> Bool {
  shares_of(@victims + @healthy).any(share => {
    shares_of(other.victims + other.healthy).any(theirs => theirs.server == share.server)
  })
}

// The episodes that have a server in common with this one, directly or through others.
fn linked_to(episode: Compared, episodes: [Compared]) -> List<Compared> {
  var linked: List<Compared> = [episode]
  for _ in episodes {
    linked = episodes.filter(each => linked.any(other => each.has_server_of(other)))
  }

  linked
}

// Whether each of them held one place.
data Sides { victims: List<Bool>, healthy: List<Bool> }

fn Compared.sides(self, held: [Text]) -> Sides {
  Sides {
    victims: @victims.map(listings => holds_any(listings, held)),
    healthy: @healthy.map(listings => holds_any(listings, held)),
  }
}

fn holds_any(listings: [Listed], held: [Text]) -> Bool {
  listings.any(listed => listed.files.any(file => held.has(file)))
}

fn Sides.margin(self) -> Int {
  var margin = 0
  for victim in @victims {
    for healthy in @healthy {
      if victim and not healthy { margin += 1 }
      if healthy and not victim { margin -= 1 }
    }
  }

  margin
}

fn counts(episodes: [Sides]) -> Text {
  victims = episodes.flat_map(sides => sides.victims)
  healthy = episodes.flat_map(sides => sides.healthy)
  "{victims.count(held => held)} of {victims.size} {healthy.count(held => held)} of {healthy.size}"
}

fn add_row(edit rows: Map<Text, Int>, name: Str, all: [Sides]) {
  separated = all.filter(sides => sides.margin() > 0)
  score = separated.sum(sides => sides.margin())
  if score > 0 {
    percent = 100 * score / all.sum(sides => sides.victims.size * sides.healthy.size)
    rows["{percent}% {separated.size} of {all.size} {counts(separated)} {name}"] = score
  } else if all.any(sides => sides.victims.has(true)) {
    rows["{counts(all)} {name}"] = 0
  }
}

// Gives each row, with single spaces and without its mount, and the row's score.
pub fn Office.rows(self, min_victims: Int) -> Map<Text, Int> {
  episodes = freezes.find(@history)
    .filter(freeze => freeze.victims.size >= min_victims)
    .map(freeze => @compared(freeze))
  var rows = Map<Text, Int>()
  for place in places {
    if not place.name.contains("/nas") {
      add_row(edit rows, place.name, episodes.map(each => each.sides(place.files)))
      continue
    }

    // Episodes that are linked each come to the same row. It's named by a mount that a victim held,
    // in one of them in which a victim held the place.
    for episode in episodes {
      linked = linked_to(episode, episodes)
      share = linked
          .filter(each => each.sides(place.files).victims.has(true))
          .flat_map(each => shares_of(each.victims))
          .min_by(each => Int(each))
        else continue
      all = episodes.map(each => each.sides(if linked.has(each) { place.files[..] } else { [] }))
      add_row(edit rows, place.name.replace("/nas", share.point), all)
    }
  }

  rows
}
