// The feedmap command. Only this module touches files and streams.
part destinations

import cli
import file_details
import io
import scan
import system
import ./compiler
import ./convert
import ./input { FeedError, Source }
import ./listing
import ./mapping { Mapping }
import ./parser
import ./warnings
import ./writer { Layout }

// Compiles a mapping between nested documents into a program that reads the feed once.
type Command =
  | compile(mapping: cli.File)              // print the holding areas and the handlers
  | convert(mapping: cli.File, Conversion)  // convert a feed to JSON

data Conversion {
  feed: cli.FileOrDash?,  // the feed, or else standard input
  out: cli.File?,         // save the output here, only if all of it converts
  rejects: cli.File?,     // report the items set aside here, and not on standard error
  whole: Bool,            // load the whole feed first, which takes unchecked fields in any order
  compact: Bool,          // write the output on one line
  lines: Bool,            // write each entry of the output's list on a line of its own (JSON Lines)
}

Command is cli.Cli

Conversion is cli.Cli {
  feed as "FEED", out as "-o --out FILE", rejects as "--rejects FILE"
}

// How much `io.save_or_print` gathers before it writes to a pipe.
const out_buffer_bytes = 65_536

// A message for the user, about the mapping or the feed.
data Refusal { message: Text }

type Feed { reader: io.Reader }

Feed is Source {
  fn next_chunk(edit self) -> Source.next_chunk {
    chunk = @reader.next() catch e { return :failed(e) }
    :chunk(chunk else return :end)
  }
}

fn load(file: cli.File) -> Mapping {
  source = io.read_text(file.path())
  parser.parse(source.trim_prefix("\u{FEFF}")) catch e {
    fail match e {
      scan.ParseError(at) => Refusal { message: "{file}:{at.line}:{at.column}: {at.message}" }
      TooDeep(_) => Refusal { message: "{file}: the mapping nests too deeply" }
    }
  }
}

fn run_compiler(file: cli.File) {
  mapping = load(file)
  program = compiler.compile(mapping)
  io.with_stdout(send => send(listing.text(mapping, program)))
  for warning in warnings.of(mapping, program) {
    io.print_error("{file}:{warning.line}: warning: {warning.message}")
  }
}

// A report has to stay JSON, and a line that's lost has to be noticed, so `print_error` won't do.
fn write_stderr(bytes: [u8]) {
  if Stderr.write(bytes) is :failed(reason) { fail io.Error { path: "standard error", reason } }
}

// Returns whether any item was set aside.
fn run_conversion(file: cli.File, options: Conversion) -> Bool {
  mapping = load(file)
  if options.lines and mapping.output is not :list(_) {
    fail cli.invalid("feedmap", "--lines needs a mapping whose output is a list")
  }

  check_destinations(file, options, has_checks: not mapping.checks.is_empty())

  reader = io.reader_or_stdin(options.feed?.path())
  name = copy reader.name
  var has_rejects = false
  with Source = Feed { reader } {
    io.save_or_print(options.out?.path(), send => {
      has_rejects = convert_and_report(mapping, options, send) catch e {
        if options.lines { mark_unfinished(options, send) }
        fail e
      }
    }) catch FeedError(at) {
      fail Refusal { message: "{name}:{at.line}:{at.column}: {at.message}" }
    }
  }

  has_rejects
}

// Whole lines, or none, would pass for the output of a smaller feed, but no JSON ends with `[`.
fn mark_unfinished(options: Conversion, send: fn([u8]) fails io.Error) {
  // An `--out` that's a pipe loses what's still buffered, so blanks push the mark through.
  blanks = if options.out is none { 0 } else { out_buffer_bytes }
  send("[" + " ".repeat(blanks)) catch _ {}  // The run has already failed, and that's reported.
}

// The report is saved even if the feed is refused, and before the output is.
fn convert_and_report(
  mapping: Mapping,
  options: Conversion,
  send: fn([u8]) fails io.Error,
) -> Bool {
  file = options.rejects else return convert_feed(mapping, options, send, write_stderr)
  var has_rejects = false, refusal: FeedError? = none
  io.save_or_print(file.path(), report => {
    {
      has_rejects = convert_feed(mapping, options, send, report)
    } catch FeedError(e) {
      refusal = e
    }
  })

  if refusal is some(e) { fail e }
  has_rejects
}

fn convert_feed(
  mapping: Mapping,
  options: Conversion,
  send: fn([u8]) fails io.Error,
  report: fn([u8]) fails io.Error,
) -> Bool {
  layout: Layout = if options.lines {
    :lines
  } else if options.compact {
    :compact
  } else {
    :indented
  }

  if options.whole { return convert.in_memory(mapping, layout, send, report) }
  convert.streaming(mapping, layout, send, report)
}

fn main() -> u8 {
  command = cli.read<Command>("feedmap") catch e { return cli.report(e) }
  run(command) catch failure {
    match failure {
      Refusal(refusal) => io.report(1, "feedmap: {system.unquoted_line(refusal.message)}")
      cli.Error(e) => cli.report(e)
      io.Error(e) => io.report(2, "feedmap: {e}")
      NoAnswer(_) => io.report(2, "feedmap: reading the feed was interrupted")
    }
  }
}

fn run(command: Command) -> u8 {
  match command {
    :compile(file) => run_compiler(file)
    :convert(file, options) => if run_conversion(file, options) { return 3 }
  }

  0
}
