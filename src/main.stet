import cli
import io
import ./gears { Gears, Sweeps }
import ./lay { Design, Length }
import ./report

// Picks a spool winding ratio whose turns fill the gaps evenly.
data Options {
  width: Length,        // the spool's width between its flanges
  line: Length,         // the line's thickness
  gears: Gears,         // the pair to examine, such as 55:21
  clearance: Length?,   // the least distance between the centers of passes (default: --line)
  sweeps: Sweeps = 10,  // how many sweeps, there and back, have to keep the clearance
} where 0 < line < width, "--line has to be more than 0, and less than --width"

Options is cli.Cli {
  width as "--width MM",
  line as "--line MM",
  gears as "--gears GUIDE:SPOOL",
  clearance as "--clearance MM"
}

table Exit    | code: u8 {
  accepted    | 0
  rejected    | 1
  output_lost | 3
}

fn main() -> u8 {
  options = cli.read<Options>("linelay") catch e { return cli.report(e) }
  design = Design {
    width: options.width,
    line: options.line,
    clearance: options.clearance else options.line,
    sweeps: options.sweeps,
  }

  text = "{report.heading(design)}\n{report.details(design, options.gears)}"
  io.write_stdout(text) catch e {
    return io.report(Exit.output_lost.code, "linelay: output was lost: {e}")
  }

  if lay.first_clash(design, options.gears) is none {
    Exit.accepted.code
  } else {
    Exit.rejected.code
  }
}
