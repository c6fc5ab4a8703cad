// Helpers that compare the command's whole output and exit code with the model's.
import server/scenarios { CommandResult, run_command }
import ../gears { Stage }
import ../lay { Design, Millimeters }
import ../model { FewSweeps, Request, SmallTop }
import ../model_report

// Lengths are in hundredths of a millimeter. What's none is left off the command line.
pub data Asked { line: u8, spare: u16, clearance: u8?, sweeps: FewSweeps? }

pub fn Asked.design(self) -> Design {
  line = Millimeters.units(10 * Int(@line) + 1)
  Design {
    width: line + Millimeters.units(10 * Int(@spare) + 1),
    line,
    clearance: if @clearance is some(given) { Millimeters.units(10 * Int(given)) } else { line },
    sweeps: @sweeps else 10,
  }
}

pub fn Asked.options(self) -> Text {
  design = @design()
  var text = "--width {design.width} --line {design.line}"
  if @clearance is not none { text.add(" --clearance {design.clearance}") }
  if @sweeps is not none { text.add(" --sweeps {design.sweeps}") }
  text
}

pub type Nudge = Int where -1 <= it <= 1

// Adds a range that ends at two of the trains' ratios or a thousandth off, where a slip would show.
pub fn narrowed(request: Request, ends: [(u8, Nudge)]) -> Request {
  ratios = model.trains(request).map(model.overall)
  bounds = ends.map(((at, nudge)) => {
    gears = ratios[at % ratios.size]
    max(1000 * gears.guide / gears.spool + nudge, 1000)
  })

  Request { ..request, turns: (min(bounds[0], bounds[1]), max(bounds[0], bounds[1])) }
}

pub fn expect_report_of_train(asked: Asked, stages: [Stage]) {
  expect run_command("{asked.options()} --gears {model.name(stages)}") == CommandResult {
    exit_code: if model.first_clash(asked.design(), model.overall(stages)) is none { 0 } else { 1 },
    stdout: model_report.of_train(asked.design(), stages),
  }
}

// The counts are given by one --teeth, or by one for each `list_size` of them.
pub fn expect_report_of_search(
  asked: Asked,
  request: Request,
  top: SmallTop?,
  list_size: Int? = none,
) {
  var options = asked.options()
  for list in request.counts.chunks(list_size else request.counts.size) {
    options.add(" --teeth {list.map(count => "{count}").join(",")}")
  }

  if request.stages != 1 { options.add(" --stages {request.stages}") }
  if request.fixed is some(fixed) { options.add(" --fixed {model.name([fixed])}") }
  if request.present is some(present) { options.add(" --present {model.name(present)}") }
  if request.turns is some((low, high)) {
    options.add(" --turns {F64(low) / 1000.0}-{F64(high) / 1000.0}")
  }

  if top is some(rows) { options.add(" --top {rows}") }
  expect run_command(options) == CommandResult {
    exit_code: if model.accepted(asked.design(), request) > 0 { 0 } else { 1 },
    stdout: model_report.of_request(asked.design(), request, top else 10),
  }
}
