// Splits the bytes from the modem into messages and audio, in whatever pieces they arrive.
//
// Audio is counted, and never looked at or copied. The only buffer holds the start of a line whose
// end hasn't arrived.

must not panic

import ./framing { Item, Position, Reading }
import ./messages { BlockSize, Message, max_block_size }

pub const padding: u8 = 0x16

// The longest line is a reply of 35 bytes with a 19-digit tag, and its CR.
const max_line_size = 36

type PaddingCount = Int where 0 <= it <= max_block_size

pub type Place =
  // Between frames, or partway through a line.
  | line
  // In a block, with this many bytes to come.
  | block(BlockSize)
  // After a block's last byte, where an empty line has to follow.
  | block_end
  // Unknown, so any byte could be audio. It holds the length of the latest run of padding.
  | lost(PaddingCount)

// What a piece of input was. After `damage`, the parser is lost until the modem sends padding.
pub type Event = nothing | audio | message(Message) | damage

pub type Parser {
  pub readonly place: Place = :lost(0),
  buffer: [u8; max_line_size] = [0; max_line_size],
  buffered: Size = 0,
} where buffered <= max_line_size
  claim @buffered == 0 or @place is :line | :block_end
  claim if @place is :line and @buffered > 0 { @buffer[0] != padding }

pub spec fn Parser.position(self) -> Position { position_at(@place, @buffer[..@buffered]) }

spec fn position_at(place: Place, text: [u8]) -> Position {
  match place {
    :line => :line(text)
    :block(left) => :block(left)
    :block_end => :block_end(text)
    :lost(run) => :lost(run)
  }
}

// What a piece of input held, given its event.
pub spec fn items_in(piece: [u8], event: Event) -> [Item] {
  match event {
    :nothing => []
    :audio => framing.as_audio(piece)
    :message(message) => [:message(message)]
    :damage => [:damage]
  }
}

// Whether the piece leads from one position to the other, and holds just that event.
pub spec fn is_read_as(before: Position, piece: [u8], event: Event, after: Position) -> Bool {
  framing.read(before, piece) == Reading { position: after, items: items_in(piece, event) }
}

pub fn Parser.new() -> Parser { Parser {} }

// Reads a piece from the front of the input, and returns its size and what it was.
pub fn Parser.next(edit self, input: [u8]) -> (Size, Event) {
  require not input.is_empty()

  claim 1 <= result.0 <= input.size
  claim (result.1 is :audio) == (old @place is :block(_))
  claim is_read_as((old self).position(), input[..result.0], result.1, @position())

  match @place {
    :block(left) => {
      size = min(left, input.size)
      proof framing.read_in_block(left, input[..size])
      @place = if size < left { :block(left - size) } else { :block_end }
      (size, :audio)
    }
    :lost(run) => (@find_padding(run, input), :nothing)
    :line if @buffered == 0 and input[0] == padding => (1, :nothing)
    :line | :block_end => @read_line(input)
  }
}

// Whether a frame has begun and hasn't ended.
pub fn Parser.is_inside_frame(self) -> Bool {
  claim result == framing.is_inside_frame(@position())

  match @place {
    :line => @buffered > 0
    :block(_) | :block_end => true
    :lost(_) => false
  }
}

// Stops trusting the line, because bytes may be missing.
pub fn Parser.lose_place(edit self) {
  claim @position() == :lost(0)

  @place = :lost(0)
  @buffered = 0
}

// Skips input until a run of padding is too long to be audio, and returns how much it skipped.
fn Parser.find_padding(edit self, run_so_far: PaddingCount, input: [u8]) -> Size {
  require not input.is_empty()
  proved require @place == :lost(run_so_far)

  claim 1 <= result <= input.size
  claim @place is :lost(_) or (@place is :line and run_so_far + result > max_block_size)
  claim if @place is :lost(run_now) { run_now <= run_so_far + result }
  claim is_read_as(:lost(run_so_far), input[..result], :nothing, @position())

  var run = run_so_far
  for at, byte in input {
    invariant is_read_as(:lost(run_so_far), input[..at], :nothing, :lost(run))

    if byte != padding {
      run = 0
    } else if run < max_block_size {
      run += 1
    } else {
      @place = :line
      return at + 1
    }
  }

  @place = :lost(run)
  input.size
}

fn Parser.read_line(edit self, input: [u8]) -> (Size, Event) {
  require not input.is_empty()
  proved require @place is :block_end
    or (@place is :line and (@buffered > 0 or input[0] != padding))

  claim 1 <= result.0 <= input.size
  claim result.1 is not :audio
  claim is_read_as((old self).position(), input[..result.0], result.1, @position())

  room = max_line_size - @buffered
  size = input.first_items(room + 1).find_or_end('\n')
  proof framing.read_in_line(@buffer[..@buffered], input[..min(size, room)])
  if size > room {
    @lose_place()
    return (size, :damage)
  }

  if size == input.size {
    @buffer[@buffered..@buffered + size].copy_from(input)
    @buffered += size
    return (size, :nothing)
  }

  // A line that came in one piece is read where it is.
  (place, event) = if @buffered == 0 {
    after_line(@place, input[..size])
  } else {
    @buffer[@buffered..@buffered + size].copy_from(input[..size])
    after_line(@place, @buffer[..@buffered + size])
  }

  @place = place
  @buffered = 0
  (size + 1, event)
}

// Returns where a whole line leads, and what it was. The line still has its CR.
fn after_line(place: Place, line: [u8]) -> (Place, Event) {
  proved require line.size <= max_line_size and place is :line | :block_end

  claim result.1 is not :audio
  claim framing.read_byte(position_at(place, line), '\n')
    == Reading { position: position_at(result.0, []), items: items_in([], result.1) }

  if line.strip_suffix("\r") is some(text) {
    if place is :block_end {
      if text.is_empty() { return (:line, :nothing) }
    } else {
      if messages.parse_block_header(text) is some(size) { return (:block(size), :nothing) }
      if messages.parse_message(text) is some(message) { return (:line, :message(message)) }
    }
  }

  // This may have been a block's header, so skipping just this line could turn audio into messages.
  (:lost(0), :damage)
}
