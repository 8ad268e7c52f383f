// Rule 1 again, for a keeper that has lost its place on the line.

part of proved

// A line error strikes partway through `cut`, which loses its first bytes. The keeper then hears
// nothing until the modem sends padding, whatever the audio spells, and all that follows it.
//
// This assumes that the error is reported just there and is the only one, that no request comes
// partway, and that no frame pauses for 500 ms.
pub fn a_lost_keeper_is_not_fooled(
  edit keeper: Keeper,
  now: MonotonicTime,
  cut: ProofOnly<Frame>,
  lost_size: Size,
  frames: ProofOnly<[Frame]>,
  reads: Reads,
) -> ProofOnly<[Item]?> {
  proved require is_valid(cut) and frames.all(is_valid) and 0 < lost_size <= bytes_of(cut).size
  proved require joined(reads) == bytes_of(cut)[lost_size..] + stream_of(frames)

  claim if result is some(items) {
    items == contents_of(after_padding(frames)) and plays_all(old keeper, items, keeper)
  }

  keeper.report_line_error(now)
  proof {
    tail = bytes_of(cut)[lost_size..]
    skip_tail(cut, lost_size)
    if framing.read(:lost(0), tail).position is :lost(run) { find_place(run, frames) }
    framing.read_in_two(:lost(0), tail, stream_of(frames))
  }

  listen(edit keeper, reads)
}

spec fn after_padding(frames: [Frame]) -> [Frame] {
  first = frames.first() else return []
  if first is :padding { frames[1..] } else { after_padding(frames[1..]) }
}

spec fn is_lost(reading: Reading) -> Bool {
  reading.position is :lost(run) and run >= 0 and reading.items.is_empty()
}

proof fn find_place(run: Int, frames: [Frame]) {
  require run >= 0, frames.all(is_valid)

  claim framing.read(:lost(run), stream_of(frames)).items == contents_of(after_padding(frames))

  if frames.first() is some(first) {
    rest = frames[1..]
    prove stream_of(frames) == bytes_of(first) + stream_of(rest)
    framing.read_in_two(:lost(run), bytes_of(first), stream_of(rest))
    if first is :padding {
      count_padding(run, 1025)
      read_frames(rest)
    } else {
      skip_frame(run, first)
      find_place(0, rest)
    }
  }
}

proof fn count_padding(run: Int, size: Int) {
  require run >= 0, size > 0

  claim framing.read(:lost(run), repeated_byte(0x16, size)) == Reading {
    position: if run + size < 1025 { :lost(run + size) } else { framing.between_frames() },
  }

  if size > 1 { count_padding(run, size - 1) }
}

// A frame's first byte isn't padding, so the run before it doesn't matter.
proof fn skip_frame(run: Int, frame: Frame) {
  require is_valid(frame), frame is not :padding

  claim framing.read(:lost(run), bytes_of(frame)) == Reading { position: :lost(0) }

  bytes = bytes_of(frame)
  skip_tail(frame, 1)
  framing.read_in_two(:lost(run), [bytes[0]], bytes[1..])
}

proof fn skip_tail(frame: Frame, from: Int) {
  require is_valid(frame), 0 < from <= bytes_of(frame).size

  claim is_lost(framing.read(:lost(0), bytes_of(frame)[from..]))
  claim frame is :padding or framing.read(:lost(0), bytes_of(frame)[from..]).position == :lost(0)

  bytes = bytes_of(frame)
  if frame is :block(audio) { number_reads_back(audio.size, 0) }  // A header has no padding in it.

  // Only audio can look like padding, and that's at most 1,024 bytes, just before a CR LF.
  prove every i in 0..bytes.size {
    frame is :padding or bytes[i] != 0x16 or i >= bytes.size - 1026
  }

  skip_bytes(bytes[from..], if frame is :padding { 0 } else { bytes.size - 1026 - from })
}

// All of the padding in these bytes is within 1,024 of them, from `first` on.
proof fn skip_bytes(bytes: [u8], first: Int) {
  require every i in 0..bytes.size { bytes[i] != 0x16 or first <= i < first + 1024 }

  claim framing.read(:lost(0), bytes).items.is_empty()
  claim framing.read(:lost(0), bytes).position is :lost(run)
    and 0 <= run <= if bytes.last() == 0x16 { bytes.size - first } else { 0 }

  if bytes.size > 0 { skip_bytes(bytes[..bytes.size - 1], first) }
}

// A parser that has lost its place hears nothing in a block, and doesn't find its place there.
//
// The law above starts at a reported error, and judges what's heard by the end of a frame. This one
// adds any lost parser, however much padding it has counted, and that it's still lost after each
// read.
pub fn a_lost_parser_is_not_fooled(edit parser: Parser, audio: [u8], read_sizes: [Size]) -> Bool {
  claim result

  if parser.place is not :lost(_) or audio.size > max_block_size { return true }

  // This is the last byte of the block's header.
  _ = parser.next("\n")

  var skipped = 0
  for read_size in read_sizes {
    invariant parser.place is :lost(run) and run <= skipped

    input = audio[skipped..].first_items(read_size)
    if input.is_empty() { continue }
    (size, event) = parser.next(input)
    if event is not :nothing or parser.place is not :lost(_) { return false }
    skipped += size
  }

  true
}
