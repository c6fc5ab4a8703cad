import cli
import io
import ./advice
import ./gears { Gears, Sweeps }
import ./lay { Design, Length }
import ./ranking { Top }
import ./report
import ./search { Search, Stages, stays_in_limit }
import ./tooth_counts { ToothCounts }
import ./train { Train }
import ./turns { TurnsRange }

// Picks a spool winding ratio whose turns fill the gaps evenly.
data Options {
  width: Length,  // the spool's width between its flanges
  line: Length,  // the line's thickness
  teeth: List<ToothCounts>,  // the available tooth counts, such as 12-20,34,55
  gears: Train?,  // one train to examine in place of --teeth, such as 55:21 or 51:12,59:13
  stages: Stages?,  // the most pairs to choose from --teeth, 1 or 2 (1 by default)
  fixed: Gears?,  // a stage that the reel already has, such as a worm of 8:1
  turns: TurnsRange?,  // keep only gears that make this many turns a sweep, such as 18-20
  present: Train?,  // the whole train that the reel has now, to compare with the best choice
  clearance: Length?,  // the least distance between the centers of passes (--line by default)
  sweeps: Sweeps = 10,  // how many sweeps, there and back, have to keep the clearance
  top: Top = 10,  // how many ratios to list
}
  where 0 < line < width, "--line has to be more than 0, and less than --width",
    gears is none or present is none, "--present can't be given with --gears",
    gears is none or (stages is none and fixed is none and turns is none),
    "--stages, --fixed and --turns can't be given with --gears"

Options is cli.Cli {
  width as "--width MM",
  line as "--line MM",
  teeth as "--teeth LIST",
  gears as "--gears TRAIN",
  fixed as "--fixed GUIDE:SPOOL",
  turns as "--turns LOW-HIGH",
  present as "--present TRAIN",
  clearance as "--clearance MM"
}

table Exit    | code: u8 {
  accepted    | 0
  rejected    | 1
  output_lost | 3
  pipe_closed | 141
}

data Answer { text: Text, exit: Exit }

fn choose(design: Design, search: Search, top: Top, present: Train?) -> Answer {
  claim result.exit.code == if ranking.rejects_all(design, search) { 1 } else { 0 }
  claim if ranking.rejects_all(design, search) {
    if search.turns is some(turns) and every train: Train { not search.allows(train) } {
      result.text == report.none_in_range(turns) + advice.lines(design, search, present, none)
    } else {
      result.text.ends_with(report.no_pick + advice.lines(design, search, present, none))
    }
  } else {
    any pick: Train {
      ranking.is_best(design, search, pick)
        and result.text.ends_with(
          report.recommendation(design, pick) + advice.lines(design, search, present, pick)
        )
    }
  }

  claim never panics
  claim terminates

  ranked = ranking.rank(design, search, top)
  pick = ranked.pick()
  Answer {
    text: report.findings(design, search, ranked) + advice.lines(design, search, present, pick),
    exit: if pick is none { :rejected } else { :accepted },
  }
}

pub proof fn present_only_adds(design: Design, search: Search, top: Top, present: Train) {
  spec plain = choose(design, search, top, none)
  spec compared = choose(design, search, top, present)
  spec pick = ranking.rank(design, search, top).pick()
  claim compared.exit == plain.exit
  claim compared.text == plain.text + advice.lines(design, search, present, pick)
}

fn examine(design: Design, train: Train) -> Answer {
  claim result.exit.code
    == if lay.keeps_clear(design, train.overall(), design.sweeps) { 0 } else { 1 }
  claim never panics
  claim terminates

  exit: Exit = if lay.first_clash(design, train.overall()) is none { :accepted } else { :rejected }
  Answer { text: report.details(design, train), exit }
}

// Prints the text, and returns `code` unless that fails.
fn finish(text: Str, code: u8) -> u8 {
  io.write_stdout(text) catch e {
    if e.reason is :closed { return Exit.pipe_closed.code }
    return io.report(Exit.output_lost.code, "linelay: output was lost: {e}")
  }

  code
}

fn refuse(message: LogLine) -> u8 { cli.report(cli.invalid("linelay", message)) }

fn main() -> u8 {
  options = cli.read<Options>("linelay", prints_help: false) catch e {
    if e.reason is not :help { return cli.report(e) }
    return finish(e.help.map(line => line.unquoted() + "\n").join(""), 0)
  }

  design = Design {
    width: options.width,
    line: options.line,
    clearance: options.clearance else options.line,
    sweeps: options.sweeps,
  }

  answer = match (options.teeth, options.gears) {
    ([_, ..], none) => {
      teeth = tooth_counts.merged(options.teeth)
      stages = options.stages else 1
      if not stays_in_limit(teeth, stages, options.fixed) {
        return refuse("--teeth could make a train whose guide counts multiply to more than 1000000")
      }

      search = Search { teeth, stages, fixed: options.fixed, turns: options.turns }
      choose(design, search, options.top, options.present)
    }
    ([], some(train)) => examine(design, train)
    else => return refuse("give either --teeth or --gears")
  }

  finish("{report.heading(design)}\n{answer.text}", answer.exit.code)
}
