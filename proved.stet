// Laws about many calls, which are here only to be proved. Each function makes the real calls, and
// returns false if its rule is ever broken. The package's users can't import this file.

import ./driver/messages { max_block_size }
import ./driver/parser { Parser }

// After a header, exactly the counted bytes are audio, whatever they are and however they're split.
// `read_sizes` gives the size of each read, and a read may run on past the block.
pub fn a_block_is_all_audio(edit parser: Parser, stream: [u8], read_sizes: [Size]) -> Bool {
  claim result

  :block(block_size) = parser.place else return true
  var played = 0
  for read_size in read_sizes {
    invariant 0 <= played <= stream.size
    invariant parser.place is :block(left) and played + left == block_size

    input = stream[played..].first_items(read_size)
    if input.is_empty() { continue }
    (size, event) = parser.next(input)
    if event is not :audio or size != min(input.size, block_size - played) { return false }
    played += size
    if played == block_size { return parser.place is :block_end }
  }

  true
}

// A parser that has lost its place hears nothing in a block, and doesn't find its place there.
pub fn a_lost_parser_is_not_fooled(edit parser: Parser, audio: [u8], read_sizes: [Size]) -> Bool {
  claim result

  if parser.place is not :lost(_) or audio.size > max_block_size { return true }

  // This is the last byte of the block's header.
  _ = parser.next("\n")

  var skipped = 0
  for read_size in read_sizes {
    invariant 0 <= skipped <= audio.size
    invariant parser.place is :lost(run) and run <= skipped

    input = audio[skipped..].first_items(read_size)
    if input.is_empty() { continue }
    (size, event) = parser.next(input)
    if event is not :nothing or parser.place is not :lost(_) { return false }
    skipped += size
  }

  true
}
