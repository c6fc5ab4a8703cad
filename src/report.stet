// The text that the command prints, apart from the advice on --present, which is in advice.stet.
// Distances around the spool are exact fractions of a turn, so that a reader can add them up.
import unicode
import ./fraction
import ./gaps
import ./gears { Arc, Gears, Sweeps, distance, position }
import ./lay { Design, is_first_clash, keeps_clear }
import ./ranking { Choice, Ranking }
import ./search { Search }
import ./train { Train }
import ./turns { Turns, TurnsRange }

pub fn heading(design: Design) -> Text {
  "Spool {short(design.width)} mm wide, line {short(design.line)} mm thick, "
    + "clearance {short(design.clearance)} mm, {design.sweeps.with_noun("sweep")}\n"
}

// What a search found: the list, and then the details of the best choice or why there's none.
pub fn findings(design: Design, search: Search, ranking: Ranking) -> Text {
  if ranking.shortlist.is_empty() and search.turns is some(turns) { return none_in_range(turns) }
  list = choices(design, search, ranking)
  pick = ranking.pick() else return "{list}\n{no_pick}"
  "{list}\n{recommendation(design, pick)}"
}

fn choices(design: Design, search: Search, ranking: Ranking) -> Text {
  var rows: List<List<Text>> = [
    ["rank", "gears", "turns", "evenness", "closest", "repeat", "verdict", "continued fraction"],
  ]
  for at, choice in ranking.shortlist { rows.push(choice_row(design, at + 1, choice)) }

  noun = if search.fixed is none and search.stages == 1 { "gear pair" } else { "gear train" }
  range = search.turns.map(turns => " with {range_text(turns)}") else ""
  "Accepted {ranking.accepted.with_commas()} of {ranking.trains.with_noun(noun)}{range}. "
    + "Each ratio is listed once, with its smallest gears:\n"
    + unicode.format_table(rows, [:right, :right, :right, :right, :right, :right])
}

fn choice_row(design: Design, place: Int, choice: Choice) -> List<Text> {
  spec real_closest = gaps.narrowest(choice.gears, design.sweeps)
  claim result.size == 8 and result[4] == "{design.along_spool(choice.gears, real_closest)} mm"
  claim if ranking.is_judged_fairly(design, choice) {
    (result[6] == "accepted") == keeps_clear(design, choice.gears, design.sweeps)
  }

  claim result[3] == "{choice.evenness}%"
  claim result[5] == "{choice.repeat.sweeps}"
  claim if choice.clash is some(first) { result[6] == "rejected at sweep {first}" }

  closest = gaps.closest_passes(choice.gears, design.sweeps)
  [
    "{place}",
    "{choice.train}",
    "{turns_per_sweep(choice.gears)}",
    "{choice.evenness}%",
    "{design.along_spool(choice.gears, closest)} mm",
    "{choice.repeat.sweeps}",
    if choice.clash is some(sweep) { "rejected at sweep {sweep}" } else { "accepted" },
    expansion(choice.gears),
  ]
}

pub fn recommendation(design: Design, pick: Train) -> Text {
  "The best choice is {pick}.\n{details(design, pick)}"
}

pub const no_pick =
  "No ratio keeps the clearance. Try fewer sweeps, less clearance or other gears.\n"

pub fn none_in_range(turns: TurnsRange) -> Text { "No gears make {range_text(turns)}.\n" }

// All about one train.
pub fn details(design: Design, train: Train) -> Text {
  gears = train.overall()
  [summary(design, train), repeats(design, gears), layers(design, gears)].join("\n")
}

fn short<D: Decimal>(number: D) -> Text { number.text().without_trailing_zeros() }

pub fn range_text(turns: TurnsRange) -> Text {
  "{short(turns.low)} to {short(turns.high)} turns a sweep"
}

pub fn turns_per_sweep(gears: Gears) -> Turns {
  // It's the nearest thousandth, and the higher one if two are as near.
  claim -gears.spool < 2 * (result.units * gears.spool - 1000 * gears.guide) <= gears.spool

  Turns(gears.guide).div(gears.spool, :half_up)
}

fn expansion(gears: Gears) -> Text {
  terms = fraction.terms(gears).map(term => "{term}")
  if terms.size == 1 { "[{terms[0]}]" } else { "[{terms[0]}; {terms[1..].join(", ")}]" }
}

fn summary(design: Design, train: Train) -> Text {
  gears = train.overall()
  "Gears {train} make {turns_per_sweep(gears)} turns a sweep, or {expansion(gears)}.\n"
    + "{verdict(design, gears)}\n"
}

fn verdict(design: Design, gears: Gears) -> Text {
  claim if keeps_clear(design, gears, design.sweeps) {
    spec least = design.along_spool(gears, gaps.narrowest(gears, design.sweeps))
    result == "Accepted: the closest passes are {least} mm apart."
  }

  claim every first: Sweeps {
    if is_first_clash(design, gears, first) {
      spec miss = design.along_spool(gears, distance(gears, 0, first))
      result
        == if position(gears, first) == position(gears, 0) {
          "Rejected: sweep {first} lands exactly on the first pass."
        } else {
          "Rejected: sweep {first} lands {miss} mm from the first pass."
        }
    }
  }

  clash = lay.first_clash(design, gears)
  closest = gaps.closest_passes(gears, clash else design.sweeps)
  apart = design.along_spool(gears, closest)
  sweep = clash else return "Accepted: the closest passes are {apart} mm apart."
  if closest == 0 {
    return "Rejected: sweep {sweep} lands exactly on the first pass."
  }

  "Rejected: sweep {sweep} lands {apart} mm from the first pass."
}

fn distance_text(design: Design, gears: Gears, teeth: Arc) -> Text {
  if not lay.lie_side_by_side(gears, teeth) { return "{teeth}/{gears.spool} (full width)" }
  "{teeth}/{gears.spool} ({design.along_spool(gears, teeth)} mm)"
}

fn repeats(design: Design, gears: Gears) -> Text {
  var rows: List<List<Text>> = [["sweep", "turns", "misses the start by"]]
  for near in fraction.near_repeats(gears) {
    rows.push(["{near.sweeps}", "{near.turns}", distance_text(design, gears, near.miss)])
  }

  exact = fraction.repeat(gears)
  rows.push(["{exact.sweeps}", "{exact.turns}", "nothing: the pattern repeats exactly"])
  "Repeats, in fractions of a turn (and along the spool):\n"
    + unicode.format_table(rows, [:right, :right])
}

// Stops at the exact repeat, since no later sweep splits a gap.
fn layers(design: Design, gears: Gears) -> Text {
  repeat = fraction.repeat(gears).sweeps
  var rows: List<List<Text>> = [["sweep", "lands at", "evenness", "gaps"]]
  for sweep in 1..=min(design.sweeps, repeat) { rows.push(layer(design, gears, sweep)) }

  table = "Gaps between passes as the layers build up:\n"
    + unicode.format_table(rows, [:right, :right, :right])
  if design.sweeps <= repeat { return table }
  table + "Every later sweep lands on an earlier pass too.\n"
}

fn layer(design: Design, gears: Gears, sweep: Sweeps) -> List<Text> {
  claim result.size == 4 and result[1] == "{position(gears, sweep)}/{gears.spool}"
  claim result[2] == "{gaps.Percent.units(gaps.real_evenness(gears, sweep))}%"

  between = gaps.after(gears, sweep)
  [
    "{sweep}",
    "{sweep * gears.guide % gears.spool}/{gears.spool}",
    "{gaps.evenness(between)}%",
    between.map(gap => "{gap.times} x {distance_text(design, gears, gap.teeth)}").join(" + "),
  ]
}
