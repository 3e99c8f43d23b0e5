// A feed's bytes, read one chunk at a time. Bytes that have been passed are gone, unless a reader
// asked to keep them.
import io

pub port Source {
  next_chunk() within forever -> chunk(List<u8>) | end | failed(io.Error)
}

// Something is wrong with the feed. The column counts bytes.
pub data FeedError { line: Int, column: Int, message: Text }

pub type Input {
  chunk: List<u8> = [],
  at: Size = 0,
  has_ended: Bool = false,
  is_before_control: Bool = false,  // whether the chunk was cut short at a control character
  line: Int = 1,                    // where the chunk starts
  column: Int = 1,
  pub readonly kept: List<u8> = [],
  room: Size = 0,
  depth: Int = 0,  // how many elements, objects and lists are open
}

pub fn Input.new() -> Input { Input {} }

// Returns the next byte without passing it, or none at the end of the feed.
pub inline fn Input.peek(edit self) -> u8? {
  if @at == @chunk.size { @refill() }
  @chunk.get(@at)
}

// Neither JSON nor XML may have these anywhere, and a run of zeros is what a crash leaves in a
// file. Refusing them here covers all that a reader passes over.
const controls = ascii_set_where(c => c < ' ' and c is not ('\t' | '\r' | '\n'))

fn Input.refill(edit self) {
  while @at == @chunk.size and not @has_ended {
    if @is_before_control { fail @error("the feed has a control character") }
    match Source.next_chunk() {
      :chunk(next) => {
        (@line, @column) = @position()
        @chunk = next
        @at = 0
        if @chunk.find_in(controls) is some(end) {
          @chunk.truncate(end)
          @is_before_control = true
        }
      }
      :end => @has_ended = true
      :failed(e) => fail e
      :timed_out | :canceled | :malformed => fail NoAnswer {}
    }
  }
}

// Passes the next byte if it's this one.
pub inline fn Input.eat(edit self, byte: u8) -> Bool {
  if @peek() != byte { return false }
  @pass(1)
  true
}

// Passes as much of the text as comes next, and returns whether that was all of it.
pub fn Input.eat_text(edit self, text: [u8]) -> Bool { text.all(byte => @eat(byte)) }

// Passes the bytes that are in the set, and returns whether there were any.
pub inline fn Input.pass_while(edit self, set: AsciiSet) -> Bool {
  var has_passed = false
  while @peek() is some(byte) and set.has(byte) {
    @pass(@chunk.skip(@at, set) - @at)
    has_passed = true
  }

  has_passed
}

// Stops before the next byte that's in the set, and returns it.
pub inline fn Input.pass_until(edit self, set: AsciiSet) -> u8? {
  while @peek() is some(byte) {
    if set.has(byte) { return byte }
    rest = @chunk[@at..]
    @pass(rest.find_in(set) else rest.size)
  }

  none
}

inline fn Input.pass(edit self, count: Size) {
  if @room > 0 {
    size = min(count, @room)
    @kept.extend(@chunk[@at..@at + size])
    @room -= size
  }

  @at += count
}

// Starts again with nothing kept, and keeps up to `limit` of the bytes that are passed from now on.
pub fn Input.keep(edit self, limit: Size = Size.max_items()) {
  @kept.clear()
  @room = limit
}

// Leaves what's been kept, and keeps up to `limit` more bytes.
pub fn Input.keep_more(edit self, limit: Size) { @room = limit }

pub fn Input.stop_keeping(edit self) { @room = 0 }

// A reader has to remember each level that's open, even in a field that it passes over.
const max_levels = 1000

pub inline fn Input.open_level(edit self) {
  if @depth >= max_levels {
    fail @error("the feed nests more than {max_levels.with_commas()} levels deep")
  }

  @depth += 1
}

pub inline fn Input.close_level(edit self) { @depth -= 1 }

const byte_order_mark: [u8; 3] = [0xEF, 0xBB, 0xBF]

// Returns whether there was one.
pub fn Input.pass_byte_order_mark(edit self) -> Bool {
  if @peek() != byte_order_mark[0] { return false }
  if not @eat_text(byte_order_mark) {
    fail @error("the feed starts with a damaged byte order mark")
  }

  true
}

fn Input.position(self) -> (Int, Int) {
  passed = @chunk[..@at]
  last_break = passed.find_last('\n') else return (@line, @column + passed.size)
  (@line + passed.count(byte => byte == '\n'), passed.size - last_break)
}

pub fn Input.error(self, message: Str) -> FeedError {
  (line, column) = @position()
  FeedError { line, column, message }
}

pub fn Input.expected(edit self, what: Str) -> FeedError { @error(@expectation(what)) }

pub fn Input.expectation(edit self, what: Str) -> Text {
  if @peek() is none { "expected {what}, but the feed ends" } else { "expected {what}" }
}
