// How PROTOCOL.md divides the modem's bytes into frames, a byte at a time, for claims to hold the
// parser to. None of this is built. Single lines are left to `messages`, whose own claims hold it
// to `wording`.

import ./messages { Message }

// Where a receiver is in the stream. A line and a block's ending hold their bytes so far.
pub spec type Position = line([u8]) | block(Int) | block_end([u8]) | lost(Int)

pub spec type Item = audio(u8) | message(Message) | damage

pub spec data Reading { position: Position, items: [Item] = [] }

pub spec fn between_frames() -> Position { :line([]) }

pub spec fn is_inside_frame(position: Position) -> Bool {
  position is not :lost(_) and position != between_frames()
}

// Where the bytes lead, and all that they hold.
pub spec fn read(start: Position, bytes: [u8]) -> Reading {
  last = bytes.last() else return Reading { position: start }
  before = read(start, bytes[..bytes.size - 1])
  after = read_byte(before.position, last)
  Reading { position: after.position, items: before.items + after.items }
}

pub spec fn read_byte(position: Position, byte: u8) -> Reading {
  match position {
    :block(left) => Reading {
      position: if left > 1 { :block(left - 1) } else { :block_end([]) },
      items: [:audio(byte)],
    }
    :lost(run) => Reading {
      position: if byte != 0x16 {
        :lost(0)
      } else if run + 1 < 1025 {
        :lost(run + 1)
      } else {
        between_frames()
      },
    }
    :line(text) => {
      if byte == '\n' { return read_line(text) }
      if text.is_empty() and byte == 0x16 { return Reading { position } }
      if text.size < 36 { Reading { position: :line(text + [byte]) } } else { damaged() }
    }
    :block_end(text) => {
      if byte == '\n' and text == "\r" { return Reading { position: between_frames() } }
      if byte != '\n' and text.size < 36 {
        Reading { position: :block_end(text + [byte]) }
      } else {
        damaged()
      }
    }
  }
}

// Takes all of a line but its LF.
pub spec fn read_line(line: [u8]) -> Reading {
  opaque

  if line.size > 36 { return damaged() }
  text = line.strip_suffix("\r") else return damaged()
  if messages.parse_block_header(text) is some(size) { return Reading { position: :block(size) } }
  message = messages.parse_message(text) else return damaged()
  Reading { position: between_frames(), items: [:message(message)] }
}

pub spec fn damaged() -> Reading { Reading { position: :lost(0), items: [:damage] } }

pub spec fn as_audio(bytes: [u8]) -> [Item] { bytes.map(byte => Item.audio(byte)) }

// It makes no difference where a stream is split.
pub proof fn read_in_two(start: Position, first: [u8], second: [u8]) {
  spec before = read(start, first)
  spec after = read(before.position, second)
  claim read(start, first + second)
    == Reading { position: after.position, items: before.items + after.items }

  if second.size > 0 { read_in_two(start, first, second[..second.size - 1]) }
}

pub proof fn read_in_block(left: Int, audio: [u8]) {
  require 0 < left, audio.size <= left

  claim read(:block(left), audio) == Reading {
    position: if audio.size < left { :block(left - audio.size) } else { :block_end([]) },
    items: as_audio(audio),
  }

  if audio.size > 0 { read_in_block(left, audio[..audio.size - 1]) }
}

// Bytes without an LF only add to a line, while there's room for them.
pub proof fn read_in_line(text: [u8], more: [u8]) {
  require text.size + more.size <= 36, not more.has('\n')

  claim read(:block_end(text), more) == Reading { position: :block_end(text + more) }
  claim if (text + more).first() != 0x16 {
    read(:line(text), more) == Reading { position: :line(text + more) }
  }

  if more.size > 0 { read_in_line(text, more[..more.size - 1]) }
}

pub spec fn audio_in(items: [Item]) -> [u8] {
  items.flat_map(item => if item is :audio(byte) { [byte] } else { [] })
}

pub proof fn audio_reads_back(audio: [u8]) { claim audio_in(as_audio(audio)) == audio }
