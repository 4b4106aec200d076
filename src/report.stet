// Writes the report: the ranked locations, each episode, each name, and then the programs.
import printf
import time
import unicode
import ./chosen_time { ChosenTime }
import ./evidence { Headcount }
import ./freezes { Freeze }
import ./history { History, Program, max_gap }
import ./naming { Namer }
import ./ranking { Suspect }
import ./recording { ProgramId }

pub data Options { min_victims: Int, top: Int, chosen: ChosenTime = ChosenTime {} }

pub fn write(history: History, options: Options) -> Text {
  // A freeze that's left out has no part in the ranking.
  claim before evidence.gather(_, compared) {
    every freeze in compared {
      freeze.victims.size >= options.min_victims and options.chosen.has_stall_of(freeze, history)
    }
  }

  covered = options.chosen.cover(history)
  episodes = covered.freezes.filter(freeze => freeze.victims.size >= options.min_victims)

  var summary = "Watched {history.programs.size.with_noun("program")} for {seconds(history.length)}"
  summary += " from {clock_time(history, 0)}, and found {episodes.size.with_noun("episode")}.\n"
  if covered.stalls_left_out > 0 {
    summary += "Left out {covered.stalls_left_out.with_noun("stall")}"
    summary += " outside the chosen time (see --from and --to).\n"
  }

  if episodes.size < covered.freezes.size {
    summary += "Left out {(covered.freezes.size - episodes.size).with_noun("freeze")}"
    summary += " of fewer than {options.min_victims} programs (see --min-victims).\n"
  }

  var sections: List<Text> = [summary]
  if not episodes.is_empty() {
    sections.append(location_sections(history, episodes, options.top))
  }

  for index, freeze in episodes { sections.push(episode_section(history, index + 1, freeze)) }
  if name_section(history, episodes) is some(section) { sections.push(section) }
  if program_section(history) is some(section) { sections.push(section) }
  sections.join("\n")
}

fn location_sections(history: History, episodes: [Freeze], top: Int) -> List<Text> {
  comparison = evidence.gather(history, episodes)
  headcounts = comparison.headcounts
  namer = Namer.new(history, comparison)
  suspects = ranking.rank(comparison.evidence)
  separating = suspects.count(suspect => suspect.score > 0)
  pairs = headcounts.sum(count => count.victims * count.healthy)

  var sections = List<Text>()
  if separating > 0 {
    sections.push(
      top_table(
        "Locations that separate the victims from the healthy programs",
        ["score", "episodes", "victims", "healthy"],
        suspects[..separating],
        top,
        suspect => separating_row(suspect, pairs, episodes.size, namer),
      )
    )
  } else if pairs > 0 {
    sections.push("No location separates the victims from the healthy programs.\n")
  } else {
    sections.push(
      "No episode had both a victim and a healthy program whose files could be compared.\n"
    )
  }

  if separating < suspects.size {
    sections.push(
      top_table(
        "Locations that victims held, but that don't set them apart",
        ["victims", "healthy"],
        suspects[separating..],
        top,
        suspect => other_row(suspect, headcounts, namer),
      )
    )
  }

  sections
}

// Its counts cover only the episodes that the location separates.
fn separating_row(suspect: Suspect, pairs: Int, episodes: Size, namer: Namer) -> List<Text> {
  tallies = suspect.evidence.tallies.filter(tally => tally.pairs_separated() > 0)
  percent = suspect.score * 100 / pairs
  [
    if percent == 0 { "<1%" } else { "{percent}%" },
    "{tallies.size} of {episodes}",
    "{tallies.sum(each => each.victims.holding)} of {tallies.sum(each => each.victims.of)}",
    "{tallies.sum(each => each.healthy.holding)} of {tallies.sum(each => each.healthy.of)}",
    namer.name(suspect.evidence),
  ]
}

fn other_row(suspect: Suspect, headcounts: [Headcount], namer: Namer) -> List<Text> {
  tallies = suspect.evidence.tallies
  [
    "{tallies.sum(each => each.victims.holding)} of {headcounts.sum(count => count.victims)}",
    "{tallies.sum(each => each.healthy.holding)} of {headcounts.sum(count => count.healthy)}",
    namer.name(suspect.evidence),
  ]
}

fn top_table(
  title: Str,
  figures: List<Text>,
  suspects: [Suspect],
  top: Int,
  row: fn(Suspect) -> List<Text>,
) -> Text {
  var rows: List<List<Text>> = [figures + ["location"]]
  for suspect in suspects.first_items(top) { rows.push(row(suspect)) }
  var text = titled_table(title, rows, figures.map(_ => unicode.Align.right))
  if suspects.size > top { text += "  and {suspects.size - top} more (see --top)\n" }
  text
}

fn episode_section(history: History, number: Int, freeze: Freeze) -> Text {
  rows = freeze.victims.map(victim => victim_row(history, victim, freeze))
  title = "Episode {number} at {clock_time(history, freeze.span.from)}, for {seconds(freeze.span.length())}"
  titled_table(title, rows, [:left, :right])
    + name_line(history, "kept working", freeze.healthy)
    + name_line(history, "couldn't tell", freeze.unsure)
}

fn victim_row(history: History, victim: freezes.Victim, freeze: Freeze) -> List<Text> {
  [
    victim.role.label,
    "+{seconds(victim.span.from - freeze.span.from)}",
    program_name(history.program(victim.id)),
    "stalled for {seconds(victim.stalled)}",
  ]
}

fn name_line(history: History, label: Str, ids: [ProgramId]) -> Text {
  if ids.is_empty() { return "" }
  "  {label}: {ids.map(id => program_name(history.program(id))).join(", ")}\n"
}

data NameCounts { joined: Int = 0, episodes: Int = 0, led: Int = 0 }

fn name_section(history: History, episodes: [Freeze]) -> Text? {
  var by_name = Map.of(history.header.names_sought(), name => (name, NameCounts {}))
  if by_name.is_empty() { return none }

  for _, program in history.programs {
    if program.joined is some(joining) { by_name[joining.name].joined += 1 }
  }

  for freeze in episodes {
    for name in names_joined_under(history, freeze.victims) {
      if name is some(known) { by_name[known].episodes += 1 }
    }

    leaders = freeze.victims.filter(victim => victim.role is not :followed)
    if names_joined_under(history, leaders) is [some(name)] { by_name[name].led += 1 }
  }

  var rows: List<List<Text>> = [["joined", "episodes", "led", "name"]]
  for name, counts in by_name {
    rows.push(["{counts.joined}", "{counts.episodes}", "{counts.led}", name])
  }

  titled_table("Names", rows, [:right, :right, :right])
}

// Returns each name once. A none stands for the victims that were given by number.
fn names_joined_under(history: History, victims: [freezes.Victim]) -> List<Text?> {
  Set.of(victims.map(victim => history.program(victim.id).joined?.name)).keys()
}

fn program_section(history: History) -> Text? {
  rows = history.programs.filter_map((_, program) => {
    if is_worth_a_row(history, program) { program_row(history, program) } else { none }
  })

  if rows.is_empty() { none } else { titled_table("Programs", rows, []) }
}

// A night may bring thousands of workers to which nothing happens.
fn is_worth_a_row(history: History, program: Program) -> Bool {
  program.joined is none
    or not program.timeline.stalls.is_empty()
    or unsampled_time(history, program) is not none
    or not program.problems.is_empty()
}

// Returns none if it's too short to mention.
fn unsampled_time(history: History, program: Program) -> Int? {
  watched = (program.exited else history.length) - program.watched_since()
  unsampled = watched - program.timeline.sampled
  if unsampled > max_gap(history.header.every_ms) { unsampled } else { none }
}

fn program_row(history: History, program: Program) -> List<Text> {
  stalls = program.timeline.stalls
  var facts: List<Text> = [stalls.size.with_noun("stall")]
  if not stalls.is_empty() {
    facts[0] += ", {seconds(stalls.sum(stall => stall.to - stall.from))} in all"
  }

  if program.joined is some(joining) { facts.push("joined after {seconds(joining.at)}") }
  if unsampled_time(history, program) is some(unsampled) {
    facts.push("not sampled for {seconds(unsampled)}")
  }

  if program.exited is some(at) { facts.push("exited after {seconds(at)}") }
  facts.extend(program.problems)
  [program_name(program), facts.join("; ")]
}

// A program chooses its own name, which may have escape codes in it.
fn program_name(program: Program) -> Text {
  ProgramId { pid, owner } = program.id
  number = if owner == 1 { "{pid}" } else { "{pid}#{owner}" }
  "{printf.replace_control_chars(program.name)} ({number})"
}

fn titled_table(title: Str, rows: [List<Text>], alignments: [unicode.Align]) -> Text {
  "{title}\n" + unicode.format_table(rows, alignments).lines().map(line => "  {line}\n").join("")
}

fn seconds(ms: Int) -> Text { "{(F64(ms) / 1000.0).to_fixed(2)}s" }

fn clock_time(history: History, at: Int) -> Text {
  time.format_ms(history.header.began + Duration.from_ms(at))
}
