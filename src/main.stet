// The command: reads a model, and prints or saves its bond graph or its motion in waves.
import cli
import io
import system
import ./analysis
import ./causality { CausalGraph }
import ./model { Model }
import ./parser
import ./periods { Periods }
import ./picture
import ./report
import ./response { Refusal }
import ./statements { Mistake }

// Draws a model of a floating bridge as a bond graph, in SVG.
data Options {
  model: cli.FileOrDash,  // the model's file, or - for standard input
  out: cli.File?,         // save to this file, which can't end in .bridge, and don't print
  unfolded: Bool,         // draw every section, even those that repeat
  text: Bool,             // list the junctions in words, and don't draw
  response: Periods?,     // print the motion in waves as CSV, at PERIOD or FIRST:LAST:STEP
} where response is none or not text, "--response can't be used with --text"

Options is cli.Cli {
  model as "MODEL", out as "-o --out", response as "--response PERIOD"
}

// Nothing is ever saved under a model's kind of name, and there's no other way to change a file.
claim before io.save_or_print(out, _) {
  if out is some(path) { not path.display().ends_with(".bridge") }
}

claim never uses files except [files.read, io.save_or_print]

fn render(bridge: Model, graph: CausalGraph, options: Options) -> Text {
  proved require options.response is none or model.has_values(bridge)

  if options.response is some(asked) { return response.csv(bridge, graph, asked) }
  if options.text { return report.listing(bridge.title, graph) }
  picture.draw(bridge.title, graph, not options.unfolded)
}

fn run(options: Options) {
  // It's the bridge's own graph that's searched for conflicts, and a refusal leaves no output.
  claim before response.csv(solved, searched, _) {
    any analysis.graph_of(graphed) returned own {
      identical(graphed, solved) and identical(own, searched)
    }
  }

  claim before io.save_or_print(_, _) { options.response is none or response.csv returned _ }

  var input = io.reader_or_stdin(options.model.path())
  bridge = parser.parse(() => input.next(), needs_values: options.response is not none)
  graph = analysis.graph_of(bridge)
  output = render(bridge, graph, options)
  io.save_or_print(options.out?.path(), add => add(output))
  if options.out is not none { io.print_error(report.summary(graph)) }
}

// Standard input counts too, if it's redirected from a file.
fn overwrites_model(options: Options) -> Bool {
  out = options.out else return false
  if options.model.path() is some(model) { return io.is_same_file(model, out.path()) }
  Stdin.stat_file() is :ok(input)
    and io.stat(out.path()) is some(old_output)
    and input.is_same_file(old_output)
}

fn report_error(exit_code: u8, message: Str) -> u8 {
  io.report(exit_code, "bondgraph: {system.unquoted_line(message)}")
}

fn main() -> u8 {
  options = cli.read<Options>("bondgraph") catch e { return cli.report(e) }
  {
    if overwrites_model(options) { return report_error(2, "--out would overwrite the model") }
    if options.out is some(out) and out.path().display().ends_with(".bridge") {
      return report_error(2, "--out can't end in .bridge")
    }

    run(options)
  } catch failure {
    return match failure {
      Mistake(mistake) => report_error(1, mistake.description())
      Refusal(refusal) => report_error(1, refusal.message)
      io.Error(error) => report_error(2, "{error}")
    }
  }

  0
}
