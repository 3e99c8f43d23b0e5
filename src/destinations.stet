// Refuses a command line whose output or report would replace an input, or spoil each other.
part of main

fn check_destinations(mapping: cli.File, options: Conversion, has_checks: Bool) {
  feed = options.feed?.path()
  if options.out is some(out) and is_an_input(out.path(), mapping.path(), feed) {
    fail cli.invalid("feedmap", "--out is one of the inputs")
  }

  if options.rejects is some(rejects) and is_an_input(rejects.path(), mapping.path(), feed) {
    fail cli.invalid("feedmap", "--rejects is one of the inputs")
  }

  match (options.out, options.rejects) {
    (some(out), some(rejects)) => if is_same_target(rejects.path(), out.path()) {
      fail cli.invalid("feedmap", "--rejects is the --out file")
    }
    (none, some(rejects)) => if is_same_file_or_pipe(rejects.path(), "/dev/stdout") {
      fail cli.invalid("feedmap", "--rejects is standard output, where the output goes")
    }
    (some(out), none) => if has_checks and is_same_file_or_pipe(out.path(), "/dev/stderr") {
      fail cli.invalid("feedmap", "--out is standard error, where the report goes")
    }
    (none, none) => {}
  }
}

// With no path for it, the feed is standard input, which may be redirected from a file.
fn is_an_input(file: Path, mapping: Path, feed: Path?) -> Bool {
  if io.is_same_file(file, mapping) { return true }
  if feed is some(path) { return io.is_same_file(file, path) }
  Stdin.stat_file() is :ok(input) and io.stat(file) is some(other) and input.is_same_file(other)
}

// Whether two saves would replace one file, which needn't exist yet.
fn is_same_target(first: Path, second: Path) -> Bool {
  if io.stat(first) is not none or io.stat(second) is not none {
    return io.is_same_file(first, second)
  }

  (a, b) = (file_details.resolve_link(first), file_details.resolve_link(second))
  io.is_within(a, b) and io.is_within(b, a)
}

// A terminal or the null device keeps nothing that one writer could spoil for another.
fn is_same_file_or_pipe(file: Path, stream: Path) -> Bool {
  io.is_same_file(file, stream) and io.stat(stream)?.kind != :char_device
}
