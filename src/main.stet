// The feedmap command. Only this module touches files and streams.
part destinations

import cli
import file_details
import io
import scan
import system
import ./compiler
import ./convert
import ./input { FeedError, Source }
import ./listing
import ./mapping { Mapping }
import ./parser
import ./warnings
import ./writer { Layout }

// Compiles a mapping between nested documents into a program that reads the feed once.
type Command =
  | compile(mapping: cli.File)              // print the holding areas and the handlers
  | convert(mapping: cli.File, Conversion)  // convert a feed to JSON

data Conversion {
  feed: cli.FileOrDash?,  // the feed, or else standard input
  out: cli.File?,         // save the output here, only if all of it converts
  rejects: cli.File?,     // report the items set aside here, and not on standard error
  whole: Bool,            // load the whole feed first, which takes unchecked fields in any order
  compact: Bool,          // write the output on one line
  lines: Bool,            // write each entry of the output's list on a line of its own (JSON Lines)
}

Command is cli.Cli

Conversion is cli.Cli {
  feed as "FEED", out as "-o --out FILE", rejects as "--rejects FILE"
}

fn Conversion.layout(self) -> Layout {
  if @lines { :lines } else if @compact { :compact } else { :indented }
}

// How far a feed got. A refusal is a result and not a failure, so that its report is still saved.
type Outcome = all_kept | some_set_aside | refused(FeedError)

// A message for the user, about the mapping or the feed.
data Refusal { message: Text }

type Feed { reader: io.Reader }

Feed is Source {
  fn next_chunk(edit self) -> Source.next_chunk {
    chunk = @reader.next() catch e { return :failed(e) }
    :chunk(chunk else return :end)
  }
}

fn load(file: cli.File) -> Mapping {
  source = io.read_text(file.path())
  parser.parse(source.trim_prefix("\u{FEFF}")) catch e {
    fail match e {
      scan.ParseError(at) => Refusal { message: "{file}:{at.line}:{at.column}: {at.message}" }
      TooDeep(_) => Refusal { message: "{file}: the mapping nests too deeply" }
    }
  }
}

fn run_compiler(file: cli.File) {
  mapping = load(file)
  program = compiler.compile(mapping)
  io.with_stdout(send => send(listing.text(mapping, program)))
  for warning in warnings.of(mapping, program) {
    io.print_error("{file}:{warning.line}: warning: {warning.message}")
  }
}

// Returns the exit code. The report is saved first, and the output only if the feed isn't refused.
fn run_conversion(file: cli.File, options: Conversion) -> u8 {
  mapping = load(file)
  if options.lines and mapping.output is not :list(_) {
    fail cli.invalid("feedmap", "--lines needs a mapping whose output is a list")
  }

  check_destinations(file, options, has_checks: not mapping.checks.is_empty())

  reader = io.reader_or_stdin(options.feed?.path())
  name = copy reader.name
  with Source = Feed { reader } {
    with_output(options, send => {
      match with_report(options, report => map_feed(mapping, options, send, report)) {
        :all_kept => 0
        :some_set_aside => 3
        :refused(at) => fail Refusal { message: "{name}:{at.line}:{at.column}: {at.message}" }
      }
    })
  }
}

fn map_feed(
  mapping: Mapping,
  options: Conversion,
  send: fn([u8]) fails io.Error,
  report: fn([u8]) fails io.Error,
) -> Outcome {
  has_rejects = (if options.whole {
    convert.in_memory(mapping, options.layout(), send, report)
  } else {
    convert.streaming(mapping, options.layout(), send, report)
  }) catch FeedError(e) {
    return :refused(e)
  }

  if has_rejects { :some_set_aside } else { :all_kept }
}

// Gives `fill` a function that writes to `--out`, or else to standard output.
fn with_output<T: Owned, E>(
  options: Conversion,
  fill: fn(fn([u8]) fails io.Error) -> T fails E,
) -> T {
  save_or_print(options.out?.path(), send => fill(send) catch e {
    if options.lines { mark_unfinished(options, send) }
    fail e
  })
}

// Gives `fill` a function that writes to `--rejects`, or else to standard error.
fn with_report<T: Owned, E>(
  options: Conversion,
  fill: fn(fn([u8]) fails io.Error) -> T fails E,
) -> T {
  file = options.rejects else return fill(write_stderr)
  save_or_print(file.path(), fill)
}

// Like `io.save_or_print`, but returns what `fill` does.
fn save_or_print<T, E>(out: Path?, fill: fn(fn([u8]) fails io.Error) -> T fails E) -> T {
  var filled: T? = none
  io.save_or_print(out, send => filled = fill(send))
  filled else panic("a save only succeeds once `fill` has returned")
}

// A report has to stay JSON, and a line that's lost has to be noticed, so `print_error` won't do.
fn write_stderr(bytes: [u8]) {
  if Stderr.write(bytes) is :failed(reason) { fail io.Error { path: "standard error", reason } }
}

// How much `io.save_or_print` gathers before it writes to a pipe. If this is too small, test/run.sh
// notices, where it sends a refused feed's lines to `--out /dev/fd/3`.
const out_buffer_bytes = 65_536

// Whole lines, or none, would pass for the output of a smaller feed, but no JSON ends with `[`.
fn mark_unfinished(options: Conversion, send: fn([u8]) fails io.Error) {
  // An `--out` that's a pipe loses what's still buffered, so blanks push the mark through.
  blanks = if options.out is none { 0 } else { out_buffer_bytes }
  send("[" + " ".repeat(blanks)) catch _ {}  // The run has already failed, and that's reported.
}

fn main() -> u8 {
  command = cli.read<Command>("feedmap") catch e { return cli.report(e) }
  run(command) catch failure {
    match failure {
      Refusal(refusal) => io.report(1, "feedmap: {system.unquoted_line(refusal.message)}")
      cli.Error(e) => cli.report(e)
      io.Error(e) => io.report(2, "feedmap: {e}")
      NoAnswer(_) => io.report(2, "feedmap: reading the feed was interrupted")
    }
  }
}

fn run(command: Command) -> u8 {
  match command {
    :compile(file) => {
      run_compiler(file)
      0
    }
    :convert(file, options) => run_conversion(file, options)
  }
}
