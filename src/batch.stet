// Adds a batch of input to a catalog, as pieces of text that may be cut anywhere.
//
// The result is that of `parse_line` and `Catalog.add_line` on each whole line. But a line is added
// in parts: each stretch that the scanner has parsed goes in at once, with the text before it.
import ./block_file { Writer }
import ./catalog { Catalog, ChannelError }
import ./channel { TimeError }
import ./input { Line, SyntaxError }
import ./scan { Scanner, spells }

pub data BadLine { number: Int, message: LogLine }

pub type Batch {
  catalog: Catalog,
  line_number: Int = 1,
  held: List<u8> = [],       // the text of this line that hasn't been added yet
  channel: Text? = none,     // this line's channel, once the start of the line has been added
  holds_rest: Bool = false,  // whether this line has reached a comment, a CR or a mistake
  refusal: LogLine? = none,  // waits for the line's end, since a syntax error there comes first
}

pub fn Batch.new(take catalog: Catalog) -> Batch { Batch { catalog } }

// Whether anything has come since the last LF.
fn Batch.is_mid_line(self) -> Bool { not @held.is_empty() or @channel is not none }

// Adds the next piece, which the scanner has just scanned.
pub fn Batch.add(edit self, text: [u8], scanned: Scanner, edit out: Writer) {
  claim if succeeds and scanned.has_scanned(text) {
    @is_mid_line() == if text.last() is some(byte) { byte != '\n' } else { old @is_mid_line() }
  }

  claim before Batch.add_samples(_, values, _) {
    if scanned.has_scanned(text) {
      any stretch in scanned.stretches { spells(text, stretch.from, stretch.to, values) }
    }
  }

  // Those are the only samples that reach a channel without being parsed by `input`.
  claim before Catalog.add_line(_, _, _, more) {
    if scanned.has_scanned(text) and not more.is_empty() {
      any stretch in scanned.stretches { spells(text, stretch.from, stretch.to, more) }
    }
  }

  var at: Size = 0
  for stretch in scanned.stretches {
    invariant if scanned.has_scanned(text) {
      at < text.size or (text.is_empty() and @is_mid_line() == old @is_mid_line())
    }

    @add_text(text[at..stretch.from], edit out)
    at = if @add_samples(scanned.samples_in(stretch), edit out) { stretch.to } else { stretch.from }
  }

  @add_text(text[at..], edit out)
}

// Refuses a last line with no ending, since it may stop inside a number.
pub fn Batch.finish(take self) -> Catalog {
  claim fails == old @is_mid_line()

  if @is_mid_line() {
    fail BadLine { number: @line_number, message: "{input.unended_error(@held)}" }
  }

  @catalog
}

fn Batch.add_text(edit self, text: [u8], edit out: Writer) {
  claim if succeeds {
    @is_mid_line() == if text.last() is some(byte) { byte != '\n' } else { old @is_mid_line() }
  }

  var rest = text
  while rest.cut('\n') is (ending, some(later)) {
    invariant rest.size <= text.size and rest == text[text.size - rest.size..]
    invariant if rest.size == text.size {
      @is_mid_line() == old @is_mid_line()
    } else {
      text[text.size - rest.size - 1] == '\n' and not @is_mid_line()
    }

    @end_line(ending, edit out)
    rest = later
  }

  @held.extend(rest)
}

// Adds the held text and then the values. Returns false, having added nothing, if their text isn't
// samples where it stands, or may not be.
fn Batch.add_samples(edit self, values: [i32], edit out: Writer) -> Bool {
  if @holds_rest { return false }
  parsed = if @held.has('#') or @held.has('\r') {
    none
  } else {
    parse_part(@held, @channel) catch _ { none }
  }

  line = parsed else {
    @holds_rest = true
    return false
  }

  if @refusal is none { @refusal = refusal_of(line, values, edit @catalog, edit out) }
  if @channel is none { @channel = Text(line.channel) }
  @held.clear()
  true
}

// Adds the held text, and the rest of its line.
fn Batch.end_line(edit self, ending: [u8], edit out: Writer) {
  if not @held.is_empty() { @held.extend(ending) }
  text = if @held.is_empty() { ending } else { @held[..] }
  parsed = (if @channel is some(name) {
    input.parse_rest(name, text)
  } else {
    input.parse_line(text)
  }) catch e {
    fail BadLine { number: @line_number, message: "{e}" }
  }

  if parsed is some(line) and @refusal is none {
    @refusal = refusal_of(line, [], edit @catalog, edit out)
  }

  if @refusal is some(message) { fail BadLine { number: @line_number, message } }
  @held.clear()
  (@line_number, @channel, @holds_rest) = (@line_number + 1, none, false)
}

fn parse_part(text: [u8], channel: Text?) -> Line? {
  if channel is some(name) { input.parse_rest(name, text) } else { input.parse_start(text) }
}

// Adds the line and then the values, or else returns why they were refused.
fn refusal_of(line: Line, values: [i32], edit catalog: Catalog, edit out: Writer) -> LogLine? {
  catalog.add_line(line, edit out, values) catch e {
    match e {
      ChannelError(cause) => return "{cause}"
      TimeError(cause) => return "{cause}"
    }
  }

  none
}
