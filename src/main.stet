// The command line, the files and the exit codes. The other modules only compute.
import cli
import io
import system
import ./comparison { Comparison }
import ./counts { Side, Work }
import ./measure { Basis }
import ./parsing
import ./picture
import ./report { Report }
import ./summary { summarize }
import ./tally { NoSamples, Tally, TooManySamples }
import ./workload { NoWork }

// Merges two profiles into one flame graph, as SVG, and ranks the functions whose share grew. Each
// line of a profile is a folded stack and its count, such as "main;parse;lex 12". Given the work
// that each run did, it ranks them by the time that the same work takes.
data Options {
  before: cli.FileOrDash,  // the profile from before the slowdown, or - for standard input
  after: cli.FileOrDash,  // the profile from after it, or - for standard input
  out: cli.File?,  // save the SVG here, and print the ranking in its place
  work: Text?,  // compare time per unit of work, given the work done before and after
  unchanged: cli.AnyText?,  // the same, but the work is the samples in this unchanged function
  hide: List<cli.AnyText>,  // take this wrapper out from between its callers and what it calls
  top: Size = 10,  // how many culprits and vanished calls to list
  title: Text = "Before and after",  // the picture's heading
  width: picture.Width = 1200,  // the picture's width
  min_width: Size = 4,  // merge boxes that are narrower than this, or none if it's 0
}

Options is cli.Cli {
  before as "BEFORE",
  after as "AFTER",
  out as "-o --out FILE",
  work as "--work B:A",
  unchanged as "--unchanged NAME",
  hide as "--hide NAME",
  top as "-n --top N",
  width as "--width PIXELS",
  min_width as "--min-width PIXELS"
}

// Each holds the message for the user.
type Failure = bad_profile(Text) | cannot_start(Text) | write_failed(Text)

fn Options.input(self, side: Side) -> read cli.FileOrDash {
  match side {
    :before => @before
    :after => @after
  }
}

// Bytes that aren't UTF-8 are read as they are in a profile.
fn function_name(argument: cli.AnyText) -> Text {
  system.raw_name_bytes(argument.text()).utf8_lossy()
}

fn Options.basis(self) -> Basis {
  if @unchanged is some(name) {
    if @work is not none {
      fail Failure.cannot_start("--work and --unchanged can't both be given")
    }

    return :unchanged(function_name(name))
  }

  text = @work else return :shares
  work = Work.parse(text)
    else fail Failure.cannot_start("--work has to be B:A, two whole numbers from 1 to 2^63 - 1")
  :work(work)
}

fn read_profile(edit tally: Tally, side: Side, input: cli.FileOrDash) {
  var line_number = 0
  io.reader_or_stdin(input.path()).each_line(bytes => {
    line_number += 1
    if parsing.parse_line(bytes.utf8_lossy()) is some(line) {
      tally.add(side, line.frames, line.count)
    }
  }) catch e {
    place = "{input.text()}:{line_number}"
    fail match e {
      parsing.BadLine(problem) => Failure.bad_profile("{place}: {problem.message}")
      TooManySamples(_) => Failure.bad_profile("{place}: the counts add up to over 2^63 - 1")
      io.Error(reason) => Failure.cannot_start("{reason}")
    }
  }
}

fn read_profiles(options: Options) -> Comparison {
  if options.before.file() is none and options.after.file() is none {
    fail Failure.cannot_start("only one profile can come from standard input")
  }

  basis = options.basis()
  hidden = Set.of(options.hide.map(function_name))
  if basis is :unchanged(function) and hidden.has(function) {
    fail Failure.cannot_start("--hide and --unchanged can't both name {function}")
  }

  var tally = Tally(hidden)
  for side in Side.all { read_profile(edit tally, side, options.input(side)) }
  tally.finish(basis) catch e {
    fail match e {
      NoSamples { side } =>
        Failure.bad_profile("{options.input(side).text()}: the profile has no samples")
      NoWork { side, function } => Failure.cannot_start(
        "--unchanged: {options.input(side).text()} has no samples in {function}"
      )
    }
  }
}

fn refuse_to_overwrite_input(options: Options) {
  out = options.out else return
  existing = io.stat(out.path()) catch e { fail Failure.write_failed("{e}") }

  // Only a regular file is replaced. A terminal, say, can be both read and written.
  if existing?.kind != :file { return }
  for side in Side.all {
    // Standard input may be redirected from the same file.
    input: Path = options.input(side).path() else "/dev/stdin"
    is_input = io.is_same_file(input, out.path()) catch e { fail Failure.cannot_start("{e}") }
    if is_input {
      fail Failure.cannot_start("{out.text()}: the output would replace a profile")
    }
  }
}

// The ranking takes the picture's place on standard output, unless -o leads there too.
fn should_print_ranking(options: Options) -> Bool {
  options.out is some(out) and not io.is_same_file(out.path(), "/dev/stdout")
}

fn run(options: Options) {
  // Nothing is saved until the output has been checked and the whole picture has been drawn.
  claim never uses files except [files.read, io.save_or_print]
  claim before io.save_or_print(_, _) {
    refuse_to_overwrite_input returned _ and picture.draw returned _
  }

  refuse_to_overwrite_input(options)
  comparison = read_profiles(options)
  report = Report(comparison, options.top)
  settings = picture.Settings {
    title: options.title,
    width: options.width,
    min_box_width: options.min_width,
  }

  svg = picture.draw(comparison, report, settings)
  {
    prints_ranking = should_print_ranking(options)
    io.save_or_print(options.out?.path(), add => add(svg))
    if prints_ranking { io.with_stdout(add => add(summarize(report))) }
  } catch e {
    fail Failure.write_failed("{e}")
  }
}

fn main() -> u8 {
  options = cli.read<Options>("flamediff") catch e { return cli.report(e) }
  run(options) catch failure {
    (exit_code, message) = match failure {
      :bad_profile(message) => (u8(1), message)
      :cannot_start(message) => (u8(2), message)
      :write_failed(message) => (u8(3), message)
    }

    return io.report(exit_code, "flamediff: {system.unquoted_line(message)}")
  }

  0
}
