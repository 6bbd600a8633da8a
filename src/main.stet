// cottage YARD [DRAWING]
//
// Prints the best sites for a cottage in the yard that a JSON file describes, and draws them.
import cli
import file_details
import io
import system
import ./drawing
import ./frame
import ./report
import ./request
import ./survey

// Only what a search returned is reported or drawn, so nothing is after a disagreement.
claim before report.text(wanted, findings, _) {
  findings.keep_rules(wanted) and any survey.best(asked) returned found {
    identical(asked, wanted) and identical(found, findings)
  }
}

claim before drawing.svg(wanted, surveys) {
  any survey.best(asked) returned found {
    identical(asked, wanted) and identical(found.surveys, surveys)
  }
}

// No ordinary file is written unless it was found to be empty, or to begin with the signature.
claim never uses files except [files.read, io.save_or_print]

claim before io.save_or_print(out, _) {
  if out is some(path) {
    is_stream(path)
      or (any io.stat(asked) returned found { asked == path and found?.kind != :file })
      or every contents: List<u8> {
        if io.holds(path.display(), contents) {
          contents.is_empty() or contents.starts_with(`<svg data-drawn-by="cottage"`)
        }
      }
  }
}

// What's sent to one of these joins the stream, even if that's redirected to an ordinary file.
const stream_names: List<Text> = [
  "/dev/stdout", "/dev/fd/1", "/proc/self/fd/1", "/dev/stderr", "/dev/fd/2", "/proc/self/fd/2",
]

spec fn is_stream(path: Path) -> Bool {
  stream_names.has(path.display()) or any file_details.link_target(link) returned target {
    link == path and stream_names.any(name => name.bytes == target)
  }
}

const max_yard_bytes = 10_000_000

type Count = Int where it >= 1

// Finds the largest rectangular cottage that fits a yard.
data Options {
  yard: cli.File,      // the lot, house, trees, features and clearances, as JSON
  drawing: cli.File?,  // where to save a picture of the sites, as SVG
  sites: Count = 3,    // show the best N sites, each at a different rotation
  no_confirm: Bool,    // skip the old search, and the rotations that can't be among the best
  distances: Bool,     // say how far each site is from the street and everything else
}

Options is cli.Cli {
  yard as "YARD", drawing as "DRAWING", sites as "-n --sites N"
}

table Exit     | code: u8 {
  found        | 0
  nothing_fits | 1
  bad_input    | 2
  output_lost  | 3
  disagreement | 4
}

data Failure { exit: Exit, message: Text }

fn read_request(file: cli.File) -> request.Request {
  source = io.read(file.path(), max_yard_bytes) catch e {
    too_large = "the yard's file is over {max_yard_bytes.with_commas()} bytes"
    fail Failure {
      exit: :bad_input,
      message: if e.reason is :too_large { too_large } else { "{e}" },
    }
  }

  request.parse(source) catch e { fail Failure { exit: :bad_input, message: e.message } }
}

fn save_drawing(file: cli.File, yard: cli.File, wanted: request.Request, surveys: [survey.Survey]) {
  if io.exists(file.path()) and io.is_same_file(file.path(), yard.path()) {
    fail Failure { exit: :bad_input, message: "the drawing would overwrite the yard's file" }
  }

  if not may_draw_over(file.path()) {
    fail Failure {
      exit: :bad_input,
      message: "the drawing would overwrite a file that isn't one of its drawings",
    }
  }

  io.save_or_print(file.path(), add => drawing.svg(wanted, surveys, add))
}

// Only an ordinary file is read, and only its first few bytes.
fn may_draw_over(path: Path) -> Bool {
  if io.stat(path)?.kind != :file or leads_to_stream(path) { return true }

  file = io.open(path)
  is_empty = file.read_exact(0, 1) is none
  is_empty
    or (file.read_exact(0, drawing.signature.size) is some(start)
      and start == drawing.signature.bytes)
}

fn leads_to_stream(path: Path) -> Bool {
  if stream_names.has(path.display()) { return true }

  // The reason is `invalid` if it isn't a link, and `denied` for a descriptor such as /dev/fd/3.
  target = file_details.link_target(path) catch io.Error { reason: :invalid | :denied, .. } {
    return false
  }

  stream_names.any(name => name.bytes == target)
}

fn run(options: Options) -> Exit {
  wanted = read_request(options.yard)
  findings = survey.best(wanted, options.sites, confirms: not options.no_confirm) catch e {
    fail match e {
      frame.TooManyCells(_) => Failure {
        exit: :bad_input,
        message: "the lot needs over {frame.max_cells.with_commas()} cells: set a larger cell",
      }
      survey.Disagreement(at) => Failure {
        exit: :disagreement,
        message: "at {at.degrees}° the sweep found {at.swept} cells, but the old search {at.searched}",
      }
      survey.FailedInspection(at) => Failure {
        exit: :disagreement,
        message: "at {at.degrees}° the site failed its final check: {at.fault.message}",
      }
    }
  }

  if options.drawing is some(file) {
    save_drawing(file, options.yard, wanted, findings.surveys) catch io.Error(e) {
      fail Failure { exit: :output_lost, message: "the drawing wasn't saved: {e}" }
    }
  }

  io.with_stdout(print => print(report.text(wanted, findings, options.distances))) catch e {
    fail Failure { exit: :output_lost, message: "the report is incomplete: {e}" }
  }

  if findings.surveys[0].site is not none { :found } else { :nothing_fits }
}

fn main() -> u8 {
  options = cli.read<Options>("cottage") catch e { return cli.report(e) }
  exit = run(options) catch failure {
    return io.report(failure.exit.code, "cottage: {system.unquoted_line(failure.message)}")
  }

  exit.code
}
