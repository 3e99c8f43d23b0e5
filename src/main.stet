// The feedmap command. Only this file touches files and streams.
import cli
import io
import scan
import system
import ./compiler
import ./convert
import ./input { FeedError, Source }
import ./listing
import ./mapping { Mapping }
import ./parser
import ./warnings
import ./writer { Layout }

// Compiles a mapping between nested documents into a program that reads the feed once.
type Command =
  | compile(mapping: cli.File)              // print the holding areas and the handlers
  | convert(mapping: cli.File, Conversion)  // convert a feed to JSON

data Conversion {
  feed: cli.FileOrDash?,  // the feed, or else standard input
  out: cli.File?,         // save the output here, only if all of it converts
  whole: Bool,            // load the whole feed first, which takes unchecked fields in any order
  compact: Bool,          // write the output on one line
}

Command is cli.Cli
Conversion is cli.Cli { feed as "FEED", out as "-o --out FILE" }

// A message for the user, about the mapping or the feed.
data Refusal { message: Text }

type Feed { reader: io.Reader }

Feed is Source {
  fn next_chunk(edit self) -> Source.next_chunk {
    chunk = @reader.next() catch e { return :failed(e) }
    :chunk(chunk else return :end)
  }
}

fn load(file: cli.File) -> Mapping {
  source = io.read_text(file.path())
  parser.parse(source.trim_prefix("\u{FEFF}")) catch e {
    fail match e {
      scan.ParseError(at) => Refusal { message: "{file}:{at.line}:{at.column}: {at.message}" }
      TooDeep(_) => Refusal { message: "{file}: the mapping nests too deeply" }
    }
  }
}

fn run_compiler(file: cli.File) {
  mapping = load(file)
  program = compiler.compile(mapping)
  io.with_stdout(send => send(listing.text(mapping, program)))
  for warning in warnings.of(mapping, program) {
    io.print_error("{file}:{warning.line}: warning: {warning.message}")
  }
}

// With no path, the feed is standard input, which may be redirected from a file.
fn is_the_feed(file: Path, feed: Path?) -> Bool {
  if feed is some(path) { return io.is_same_file(file, path) }
  Stdin.stat_file() is :ok(input) and io.stat(file) is some(other) and input.is_same_file(other)
}

// A report has to stay JSON, and a line that's lost has to be noticed, so `print_error` won't do.
fn write_stderr(bytes: [u8]) {
  if Stderr.write(bytes) is :failed(reason) { fail io.Error { path: "standard error", reason } }
}

// Returns whether any item was set aside.
fn run_conversion(file: cli.File, options: Conversion) -> Bool {
  mapping = load(file)
  path = options.feed?.path()
  if options.out is some(out)
      and (io.is_same_file(out.path(), file.path()) or is_the_feed(out.path(), path)) {
    fail cli.invalid("feedmap", "--out is one of the inputs")
  }

  reader = io.reader_or_stdin(path)
  name = copy reader.name
  var has_rejects = false
  with Source = Feed { reader } {
    io.save_or_print(options.out?.path(), send => {
      has_rejects = convert_feed(mapping, options, send, write_stderr)
    }) catch FeedError(at) {
      fail Refusal { message: "{name}:{at.line}:{at.column}: {at.message}" }
    }
  }

  has_rejects
}

fn convert_feed(
  mapping: Mapping,
  options: Conversion,
  send: fn([u8]) fails io.Error,
  report: fn([u8]) fails io.Error,
) -> Bool {
  layout: Layout = if options.compact { :compact } else { :indented }
  if options.whole { return convert.in_memory(mapping, layout, send, report) }
  convert.streaming(mapping, layout, send, report)
}

fn main() -> u8 {
  command = cli.read<Command>("feedmap") catch e { return cli.report(e) }
  run(command) catch failure {
    match failure {
      Refusal(refusal) => io.report(1, "feedmap: {system.unquoted_line(refusal.message)}")
      cli.Error(e) => cli.report(e)
      io.Error(e) => io.report(2, "feedmap: {e}")
      NoAnswer(_) => io.report(2, "feedmap: reading the feed was interrupted")
    }
  }
}

fn run(command: Command) -> u8 {
  match command {
    :compile(file) => run_compiler(file)
    :convert(file, options) => if run_conversion(file, options) { return 3 }
  }

  0
}
