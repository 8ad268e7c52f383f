data Heard { audio: List<u8> = [], messages: List<Message> = [], damages: Int = 0 }

fn sync() -> List<u8> { List.filled(1025, padding) }

fn block(audio: [u8]) -> List<u8> { concat(["+AUDIO {audio.size}\r\n", audio, "\r\n"]) }

// Runs a new parser over the stream, in chunks of the given size.
fn hear(stream: [u8], chunk_size: Int) -> Heard {
  var parser = Parser.new(), heard = Heard {}
  for chunk in stream.chunks(chunk_size) {
    var rest = chunk
    while not rest.is_empty() {
      (size, event) = parser.next(rest)
      match event {
        :nothing => {}
        :audio => heard.audio.extend(rest[..size])
        :message(message) => heard.messages.push(message)
        :damage => heard.damages += 1
      }

      rest = rest[size..]
    }
  }

  heard
}

fn chunk_sizes() -> Int { each(1, 2, 3, 7, 36, 37, 1000, 10_000) }

test "replies, notices and audio are separated" {
  stream =
    concat([sync(), "#1 OK\r\n", block("abc"), "+SIGNAL 2\r\n", block("de"), "#2 FAILED\r\n"])
  messages: List<Message> = [:reply(1, :ok), :notice(:signal(2)), :reply(2, :failed)]
  expect hear(stream, chunk_sizes()) == Heard { audio: copy "abcde".bytes, messages }
}

test "audio that spells messages is still audio" {
  audio = each("\r\n#1 OK\r\n", "+LINK DOWN\r\n", "+AUDIO 900\r\n", "\r\n", "\n")
  heard = hear(concat([sync(), block(audio), "+BOOT\r\n"]), chunk_sizes())
  expect heard == Heard { audio: copy audio.bytes, messages: [:notice(:booted)] }
}

test "the longest line fits" {
  heard = hear(concat([sync(), "#9223372036854775807 NET SEARCHING\r\n"]), chunk_sizes())
  expect heard == Heard { messages: [:reply(Int.max_value(), :network(:searching))] }
}

test "after damage, nothing is believed until padding has come" {
  damaged = each("+AUDIP 9\r\n", "+AUDIO 9\n", "+AUDIO 1025\r\n", "\r\n", "#".repeat(37))
  stream = concat([sync(), damaged, "\r\n+BOOT\r\n", block("lost"), sync(), "#5 OK\r\n"])
  expect hear(stream, chunk_sizes()) == Heard { messages: [:reply(5, :ok)], damages: 1 }
}

test "a block that's longer than its header says is damage" {
  heard = hear(concat([sync(), "+AUDIO 2\r\nab+BOOT\r\n+BOOT\r\n"]), chunk_sizes())
  expect heard == Heard { audio: copy "ab".bytes, damages: 1 }
}

test "blocks that are full of padding don't pass for the real thing" {
  imitation = block(List.filled(1024, padding))
  expect hear(concat([imitation, imitation, block("+BOOT\r\n")]), chunk_sizes()) == Heard {}
}

test "padding is harmless when the place is already known" {
  heard = hear(concat([sync(), "#1 OK\r\n", sync(), "#2 OK\r\n"]), chunk_sizes())
  expect heard == Heard { messages: [:reply(1, :ok), :reply(2, :ok)] }
}

// The replies and notices in PROTOCOL.md that hold no number.
const replies: List<(Text, messages.Reply)> = [
  ("OK", :ok),
  ("ERROR", :error),
  ("FAILED", :failed),
  ("REFUSED", :refused),
  ("WRONG CODE", :wrong_code),
  ("SIM READY", :sim(:ready)),
  ("SIM ABSENT", :sim(:absent)),
  ("NET UP", :network(:registered)),
  ("NET SEARCHING", :network(:searching)),
  ("NET DENIED", :network(:denied)),
  ("NET OFF", :network(:off)),
  ("DATA UP", :attached(true)),
  ("DATA DOWN", :attached(false)),
  ("LINK UP", :session_open(true)),
  ("LINK DOWN", :session_open(false)),
]

const notices: List<(Text, messages.Notice)> = [
  ("+BOOT", :booted),
  ("+NET UP", :network_up),
  ("+NET DOWN", :network_down),
  ("+DATA DOWN", :data_down),
  ("+LINK DOWN", :session_down),
]

fn number_in(text: [u8], prefix: [u8], low: Int, high: Int) -> Int? {
  if text.size <= prefix.size or text[..prefix.size] != prefix { return none }
  var number = 0
  for byte in text[prefix.size..] {
    if byte is not '0'..='9' { return none }
    number = try (try number.checked_mul(10)).checked_add(byte - '0')
  }

  if low <= number <= high { number } else { none }
}

fn message_in(line: [u8]) -> Message? {
  if number_in(line, "+SIGNAL ", 0, 5) is some(bars) { return :notice(:signal(bars)) }
  for (text, notice) in notices {
    if line == text.bytes { return :notice(notice) }
  }

  space = try line.find(' ')
  tag = try number_in(line[..space], "#", 0, Int.max_value())
  words = line[space + 1..]
  if number_in(words, "SIM LOCKED ", 0, 3) is some(tries) {
    return :reply(tag, :sim(:locked(tries)))
  }

  for (text, reply) in replies {
    if words == text.bytes { return :reply(tag, reply) }
  }

  none
}

// The plain version, which shares no code with the parser, and sees the whole stream at once.
fn hear_plainly(stream: [u8]) -> Heard {
  var heard = Heard {}, rest = stream
  loop {
    rest = rest.cut_bytes(sync()).1 else return heard
    loop {
      while rest.first() == 0x16 { rest = rest[1..] }
      line = first_line(rest) else return heard
      rest = rest[line.size..]
      text = line.strip_suffix("\r\n") else break
      if number_in(text, "+AUDIO ", 1, 1024) is some(size) {
        heard.audio.extend(rest.first_items(size))
        rest = rest.slice(size, rest.size) else return heard
        ending = first_line(rest) else return heard
        rest = rest[ending.size..]
        if ending != "\r\n" { break }
      } else {
        heard.messages.push(message_in(text) else break)
      }
    }

    heard.damages += 1
  }
}

// Returns the bytes up to the next LF, or 37 bytes if that comes first.
fn first_line(rest: [u8]) -> [u8]? {
  for at, byte in rest {
    if byte == '\n' or at == 36 { return rest[..at + 1] }
  }

  none
}

type Part = sync | reply(u16) | notice | block(List<u8>) | header(u8) | noise(List<u8>)

test "any stream in any chunks is read as the plain version reads it" (
  parts: List<Part>,
  size: u8,
) {
  var stream = sync()
  for part in parts {
    match part {
      :sync => stream.extend(sync())
      :reply(tag) => stream.extend("#{tag} LINK UP\r\n")
      :notice => stream.extend("+NET DOWN\r\n")
      :block(audio) => stream.extend(block(concat([audio, "\r\n+BOOT\r\n"])))
      :header(count) => stream.extend("+AUDIO {count}\r\n")
      :noise(bytes) => stream.extend(bytes)
    }
  }

  expect hear(stream, Int(size) + 1) == hear_plainly(stream)
}

test "a line with any byte added, changed or missing is read as the plain version reads it" {
  lines = replies.map(reply => "#10 {reply.0}") + notices.map(notice => notice.0)
  numbered: List<Text> = ["#10 SIM LOCKED 3", "+SIGNAL 0", "+AUDIO 1", "+AUDIO 1024"]
  frame = concat([each(lines + numbered), "\r\n"])
  for at in 0..frame.size {
    for change in ["", "0", "4", "6", " ", "+", "-", "#", "a", "\r", "\n", "\u{16}"] {
      for rest in [frame[at..], frame[at + 1..]] {
        stream = concat([sync(), frame[..at], change, rest, "x\r\n+BOOT\r\n"])
        expect hear(stream, 5) == hear_plainly(stream)
      }
    }
  }
}
