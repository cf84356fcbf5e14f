// formula-explorer FILE [--review FILE] [--report]
//
// Reads the text export of a workbook, and shows it on the terminal until the user quits.
import cli
import io
import screen_io { ScreenIo }
import terminal
import extra/term_ui as ui
import ./marks { Journal }
import ./model { Model }
import ./report
import ./review { Review }
import ./review_file
import ./view
import ./workbook

// Explores the formulas of a workbook. Each line of FILE has an address such as Sheet1!B7, a tab
// and that cell's contents.
data Options {
  file: cli.File,
  review: cli.File?,  // keep the marks of a review in this file
  report: Bool,       // print the review and exit
}

Options is cli.Cli { file as "FILE", review as "--review FILE" }

// How long the program has to finish after a signal such as SIGTERM.
const time_to_stop = 5s

// Takes over the terminal, runs the view until it ends, and then puts the terminal back.
fn run_on_screen(model: Model, take review: Review?, review_path: Path?) -> ui.Ending {
  var state = view.Screen(model, review)
  (ending, received) = terminal.full_screen(time_to_stop, screen => with ScreenIo = screen.io() {
    ui.run(edit state, (edit draft, edit provider) => with ui.View = edit provider {
      with Journal = review_file.Writer { path: review_path } { view.show(model, edit draft) }
    })
  })

  // If a signal stopped the program, it exits by that signal once main has returned.
  if received is some(signal) { Signals.exit_with_signal(signal) }
  ending
}

fn explore(model: Model, review_path: Path?) -> u8 {
  var review: Review? = none
  if review_path is some(path) {
    review =
      Review(model, review_file.open(path) catch e { return io.report(1, "formula-explorer: {e}") })
  }

  ending = run_on_screen(model, review, review_path) catch e {
    return io.report(1, "formula-explorer: can't use the terminal: {e}")
  }

  match ending {
    :quit => 0
    :interrupted => 130  // as a shell reports Ctrl-C
  }
}

fn print_report(model: Model, review_path: Path?) -> u8 {
  marks = if review_path is some(path) {
    review_file.read(path) catch e { return io.report(1, "formula-explorer: {e}") }
  } else {
    []
  }

  io.write_stdout(report.text(model, Review(model, marks))) catch e {
    return io.report(1, "formula-explorer: can't print the report: {e}")
  }

  0
}

pub fn main() -> u8 {
  options = cli.read<Options>("formula-explorer") catch e { return cli.report(e) }
  export_text = io.read_text(options.file.path()) catch e {
    return io.report(1, "formula-explorer: {e}")
  }

  book = workbook.parse(export_text) catch line {
    return io.report(1, "formula-explorer: line {line.number}: {line.problem.message}")
  }

  if book.cells.is_empty() {
    return io.report(1, "formula-explorer: the export has no cells")
  }

  review_path = options.review?.path()
  if options.report { return print_report(Model(book), review_path) }
  with review_file.Holding = review_file.Held() { explore(Model(book), review_path) }
}
