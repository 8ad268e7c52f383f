// How PROTOCOL.md spells each line, for claims to hold the code to. None of this is built, and it
// shares no spelling with the code, so that a slip in either one fails a proof.

import ./commands { Code, Command, Destination }
import ./messages { Message, Notice, Reply, Tag }

// Whether a line, without its CR LF, is the header of a block of this size.
pub spec fn is_header(line: [u8], size: Int) -> Bool {
  1 <= size <= 1024 and is_numbered(line, "+AUDIO ", size)
}

// Whether a line, without its CR LF, is this message.
pub spec fn is_message(line: [u8], message: Message) -> Bool {
  match message {
    :reply(tag, reply) => {
      space = line.find_or_end(' ')
      space < line.size
        and is_numbered(line[..space], "#", tag)
        and is_reply(line[space + 1..], reply)
    }
    :notice(notice) => is_notice(line, notice)
  }
}

pub spec fn is_reply(words: [u8], reply: Reply) -> Bool {
  match reply {
    :ok => words == "OK"
    :error => words == "ERROR"
    :failed => words == "FAILED"
    :refused => words == "REFUSED"
    :wrong_code => words == "WRONG CODE"
    :sim(:ready) => words == "SIM READY"
    :sim(:absent) => words == "SIM ABSENT"
    :sim(:locked(tries)) => is_numbered(words, "SIM LOCKED ", tries)
    :network(:registered) => words == "NET UP"
    :network(:searching) => words == "NET SEARCHING"
    :network(:denied) => words == "NET DENIED"
    :network(:off) => words == "NET OFF"
    :attached(is_up) => words == if is_up { "DATA UP" } else { "DATA DOWN" }
    :session_open(is_up) => words == if is_up { "LINK UP" } else { "LINK DOWN" }
  }
}

pub spec fn is_notice(line: [u8], notice: Notice) -> Bool {
  match notice {
    :booted => line == "+BOOT"
    :network_up => line == "+NET UP"
    :network_down => line == "+NET DOWN"
    :data_down => line == "+DATA DOWN"
    :session_down => line == "+LINK DOWN"
    :signal(bars) => is_numbered(line, "+SIGNAL ", bars)
  }
}

// Whether the text is the prefix and then the number's digits, with or without leading zeros.
pub spec fn is_numbered(text: [u8], prefix: [u8], number: Int) -> Bool {
  text.starts_with(prefix) and text[prefix.size..].parse_digits(10) == some(number)
}

pub spec fn line_of(tag: Tag, command: Command, to: Destination) -> [u8] {
  "AT#" + decimal(tag) + " " + words_of(command, to) + "\r\n"
}

pub spec fn words_of(command: Command, to: Destination) -> [u8] {
  match command {
    :sync => "SYNC"
    :ask_sim => "SIM?"
    :unlock(code) => "UNLOCK " + code.spelling()
    :ask_network => "NET?"
    :radio_on => "RADIO ON"
    :radio_off => "RADIO OFF"
    :ask_data => "DATA?"
    :attach => "ATTACH " + to.apn
    :detach => "DETACH"
    :ask_session => "LINK?"
    :open => "OPEN " + to.host + " " + decimal(to.port)
    :close => "CLOSE"
    :restart => "RESTART"
  }
}

// What the modem takes a written line for.
pub spec fn read_command(line: [u8]) -> (Tag, Command)? {
  (digits, words) = (try (try line.strip_prefix("AT#")).strip_suffix("\r\n")).cut(' ')
  (try digits.parse_digits(10), try read_words(try words))
}

spec fn read_words(words: [u8]) -> Command? {
  if words.starts_with("ATTACH ") { return :attach }
  if words.starts_with("OPEN ") { return :open }
  if words.strip_prefix("UNLOCK ") is some(digits) and digits.size <= 8 {
    return :unlock(try Code.parse(digits))
  }

  match words {
    "SYNC" => :sync
    "SIM?" => :ask_sim
    "NET?" => :ask_network
    "RADIO ON" => :radio_on
    "RADIO OFF" => :radio_off
    "DATA?" => :ask_data
    "DETACH" => :detach
    "LINK?" => :ask_session
    "CLOSE" => :close
    "RESTART" => :restart
    else => none
  }
}

// No command can be taken for another, whatever the names in it are.
pub proof fn a_command_reads_back(tag: Tag, command: Command, to: Destination) {
  claim read_command(line_of(tag, command, to)) == (tag, command)

  words = words_of(command, to)
  text = decimal(tag) + " " + words
  prove text.cut(' ') == (decimal(tag), some(words))
  prove read_words(words) == command
}
