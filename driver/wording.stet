// How PROTOCOL.md spells each line, for claims to hold the code to. None of this is built, and it
// shares no spelling with the code, so that a slip in either one fails a proof.

import ./messages { Message, Notice, Reply }

// Whether a line, without its CR LF, is the header of a block of this size.
pub spec fn is_header(line: [u8], size: Int) -> Bool {
  1 <= size <= 1024 and is_numbered(line, "+AUDIO ", size)
}

// Whether a line, without its CR LF, is this message.
pub spec fn is_message(line: [u8], message: Message) -> Bool {
  match message {
    :reply(tag, reply) => {
      space = line.find_or_end(' ')
      space < line.size
        and is_numbered(line[..space], "#", tag)
        and is_reply(line[space + 1..], reply)
    }
    :notice(notice) => is_notice(line, notice)
  }
}

pub spec fn is_reply(words: [u8], reply: Reply) -> Bool {
  match reply {
    :ok => words == "OK"
    :error => words == "ERROR"
    :failed => words == "FAILED"
    :refused => words == "REFUSED"
    :wrong_code => words == "WRONG CODE"
    :sim(:ready) => words == "SIM READY"
    :sim(:absent) => words == "SIM ABSENT"
    :sim(:locked(tries)) => is_numbered(words, "SIM LOCKED ", tries)
    :network(:registered) => words == "NET UP"
    :network(:searching) => words == "NET SEARCHING"
    :network(:denied) => words == "NET DENIED"
    :network(:off) => words == "NET OFF"
    :attached(is_up) => words == if is_up { "DATA UP" } else { "DATA DOWN" }
    :session_open(is_up) => words == if is_up { "LINK UP" } else { "LINK DOWN" }
  }
}

pub spec fn is_notice(line: [u8], notice: Notice) -> Bool {
  match notice {
    :booted => line == "+BOOT"
    :network_up => line == "+NET UP"
    :network_down => line == "+NET DOWN"
    :data_down => line == "+DATA DOWN"
    :session_down => line == "+LINK DOWN"
    :signal(bars) => is_numbered(line, "+SIGNAL ", bars)
  }
}

// Whether the text is the prefix and then the number's digits, with or without leading zeros.
pub spec fn is_numbered(text: [u8], prefix: [u8], number: Int) -> Bool {
  text.starts_with(prefix) and text[prefix.size..].parse_digits(10) == some(number)
}
