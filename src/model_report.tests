// What the command should print, worked out from the model alone.
import unicode
import ./gears { Gears, Stage }
import ./lay { Design }
import ./model { Request }

pub fn of_train(design: Design, stages: [Stage]) -> Text {
  heading(design) + details(design, stages)
}

pub fn of_request(design: Design, request: Request, top: Int) -> Text {
  range = request.turns.map(range_text)
  ratios = model.ranking(design, request)
  if ratios.is_empty() {
    return heading(design)
      + "No gears make {range else panic("any count makes a pair")}.\n"
      + assessment(design, request)
  }

  var rows: List<List<Text>> = [
    ["rank", "gears", "turns", "evenness", "closest", "repeat", "verdict", "continued fraction"],
  ]
  for at, stages in ratios.first_items(top) {
    gears = model.overall(stages)
    rows.push([
      "{at + 1}",
      model.name(stages),
      turns(gears),
      percent(model.worst_evenness(gears, design.sweeps)),
      "{model.closest_line(design, gears)[design.sweeps]} mm",
      "{model.repeat(gears)}",
      model.first_clash(design, gears).map(sweep => "rejected at sweep {sweep}") else "accepted",
      expansion(gears),
    ])
  }

  accepted = model.accepted(design, request)
  tried = model.trains(request).size
  noun = if request.fixed is not none or request.stages == 2 { "train" } else { "pair" }
  ending = if accepted == 0 {
    "No ratio keeps the clearance. Try fewer sweeps, less clearance or other gears.\n"
      + assessment(design, request)
  } else {
    "The best choice is {model.name(ratios[0])}.\n"
      + details(design, ratios[0])
      + comparison(design, request, ratios[0])
  }

  heading(design)
    + "Accepted {accepted} of {tried} gear {noun}{if tried == 1 { "" } else { "s" }}"
    + (range.map(text => " with {text}") else "")
    + ". Each ratio is listed once, with its smallest gears:\n"
    + unicode.format_table(rows, [:right, :right, :right, :right, :right, :right])
    + "\n{ending}"
}

fn comparison(design: Design, request: Request, pick: [Stage]) -> Text {
  present = request.present else return ""
  (gears, picked) = (model.overall(present), model.overall(pick))
  mine = model.worst_evenness(gears, design.sweeps)
  theirs = model.worst_evenness(picked, design.sweeps)
  against = reasons(design, request, gears)
  ridges_first = model.repeat(gears) <= design.sweeps and model.repeat(gears) < model.repeat(picked)
  "\nYour gears {model.name(present)} have an evenness of {percent(mine)}, "
    + "and the best choice has {percent(theirs)}.\n"
    + "Yours make {turns(gears)} turns a sweep and repeat at sweep {model.repeat(gears)}.\n"
    + "The best choice makes {turns(picked)} turns a sweep "
    + "and repeats at sweep {model.repeat(picked)}.\n"
    + against
    + if against != "" or ridges_first or mine + 20 < theirs {
      "Change to {model.name(pick)}.\n"
    } else {
      "Keep your gears.\n"
    }
}

// What's said of the present gears if there's no best choice.
fn assessment(design: Design, request: Request) -> Text {
  present = request.present else return ""
  gears = model.overall(present)
  against = reasons(design, request, gears)
  "\nYour gears {model.name(present)} have an evenness of "
    + "{percent(model.worst_evenness(gears, design.sweeps))}.\n"
    + "Yours make {turns(gears)} turns a sweep and repeat at sweep {model.repeat(gears)}.\n"
    + if against == "" { "Keep your gears.\n" } else { against }
}

fn reasons(design: Design, request: Request, gears: Gears) -> Text {
  var text = ""
  if model.first_clash(design, gears) is some(sweep) {
    text.add("Yours are rejected at sweep {sweep}.\n")
  }

  if request.turns is some(range) and not model.is_in_range(request, gears) {
    text.add("Yours are outside {range_text(range)}.\n")
  }

  text
}

fn range_text(range: (Int, Int)) -> Text {
  "{F64(range.0) / 1000.0} to {F64(range.1) / 1000.0} turns a sweep"
}

fn heading(design: Design) -> Text {
  [width, line, clearance] = [design.width, design.line, design.clearance].map(
    length => F64(length.units) / 1000.0
  ) else panic("there are three lengths")
  "Spool {width} mm wide, line {line} mm thick, clearance {clearance} mm, "
    + "{design.sweeps} {if design.sweeps == 1 { "sweep" } else { "sweeps" }}\n\n"
}

fn details(design: Design, stages: [Stage]) -> Text {
  gears = model.overall(stages)
  "Gears {model.name(stages)} make {turns(gears)} turns a sweep, or {expansion(gears)}.\n"
    + "{verdict(design, gears)}\n\n{repeats(design, gears)}\n{layers(design, gears)}"
}

fn turns(gears: Gears) -> Text {
  thousandths = (10_000 * gears.guide / gears.spool + 5) / 10
  "{thousandths / 1000}.{(thousandths % 1000).zero_pad(3)}"
}

fn percent(thousandths: Int) -> Text { "{thousandths / 10}.{thousandths % 10}%" }

// Each term is how many squares can be cut from what's left of a guide by spool rectangle.
fn expansion(gears: Gears) -> Text {
  var long = Int(gears.guide), short = Int(gears.spool), text = "[", separator = "; "
  loop {
    var squares = 0
    while long >= short { (long, squares) = (long - short, squares + 1) }
    if long == 0 { return "{text}{squares}]" }
    text.add("{squares}{separator}")
    separator = ", "
    (long, short) = (short, long)
  }
}

fn verdict(design: Design, gears: Gears) -> Text {
  closest = model.closest_line(design, gears)
  sweep = model.first_clash(design, gears)
    else return "Accepted: the closest passes are {closest[design.sweeps]} mm apart."
  place = if sweep == model.repeat(gears) { "exactly on" } else { "{closest[sweep]} mm from" }
  "Rejected: sweep {sweep} lands {place} the first pass."
}

// The model's guide takes a step for each half tooth, and `gears.guide` steps cross the spool.
fn share(design: Design, gears: Gears, teeth: Int) -> Text {
  steps = 2 * teeth
  if steps > gears.guide { return "{teeth}/{gears.spool} (full width)" }
  "{teeth}/{gears.spool} ({model.length_of_steps(design, gears, steps)} mm)"
}

fn repeats(design: Design, gears: Gears) -> Text {
  var rows: List<List<Text>> = [["sweep", "turns", "misses the start by"]]
  var closest = Int(gears.spool)
  for sweep, tooth in model.landings(gears, model.repeat(gears)) {
    miss = min(tooth, gears.spool - tooth)
    if sweep == 0 or miss >= closest { continue }
    closest = miss
    rows.push([
      "{sweep}",
      "{model.nearest_turns(gears, sweep)}",
      if miss == 0 { "nothing: the pattern repeats exactly" } else { share(design, gears, miss) },
    ])
  }

  "Repeats, in fractions of a turn (and along the spool):\n"
    + unicode.format_table(rows, [:right, :right])
}

fn layers(design: Design, gears: Gears) -> Text {
  var rows: List<List<Text>> = [["sweep", "lands at", "evenness", "gaps"]], footer = ""
  for sweep in 1..=design.sweeps {
    if model.gaps(gears, sweep - 1)[0] == 0 {
      footer = "Every later sweep lands on an earlier pass too.\n"
      break
    }

    sizes = model.gaps(gears, sweep)
    var terms = List<Text>()
    for run in sizes.chunks_by(size => size) {
      terms.push("{run.size} x {share(design, gears, run[0])}")
    }

    rows.push([
      "{sweep}",
      "{model.landings(gears, sweep)[sweep]}/{gears.spool}",
      percent(1000 * sizes[0] / sizes[sweep]),
      terms.join(" + "),
    ])
  }

  "Gaps between passes as the layers build up:\n"
    + unicode.format_table(rows, [:right, :right, :right])
    + footer
}
