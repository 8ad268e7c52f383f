// The lines that the modem sends, and what they mean. PROTOCOL.md describes each one.

must not panic

import ./wording

pub const max_block_size = 1024
pub const full_tries = 3

pub type Tag = Int where it >= 0
pub type BlockSize = Int where 1 <= it <= max_block_size
pub type Tries = Int where 0 <= it <= full_tries
pub type Bars = Int where 0 <= it <= 5

pub type Sim = ready | absent | locked(Tries)
pub type Network = registered | searching | denied | off

pub type Reply =
  | ok
  | error
  | failed
  | refused
  | wrong_code
  | sim(Sim)
  | network(Network)
  | attached(Bool)
  | session_open(Bool)

pub type Notice = booted | network_up | network_down | data_down | session_down | signal(Bars)

// A reply comes with the tag of the command that it answers.
pub type Message = reply(Tag, Reply) | notice(Notice)

// Returns the size of the block that follows, if the line is a block's header.
pub fn parse_block_header(line: [u8]) -> BlockSize? {
  claim every size: Int { (result == size) == wording.is_header(line, size) }

  BlockSize.of(try number_after("+AUDIO ", line))
}

// Returns none for a line that the modem never sends.
pub fn parse_message(line: [u8]) -> Message? {
  claim every message: Message { (result == message) == wording.is_message(line, message) }

  tagged = line.strip_prefix("#") else return :notice(try parse_notice(line))
  (tag, words) = tagged.cut(' ')
  :reply(try tag.parse_digits(10), try parse_reply(try words))
}

fn parse_reply(words: [u8]) -> Reply? {
  claim every reply: Reply { (result == reply) == wording.is_reply(words, reply) }

  match words {
    "OK" => :ok
    "ERROR" => :error
    "FAILED" => :failed
    "REFUSED" => :refused
    "WRONG CODE" => :wrong_code
    "SIM READY" => :sim(:ready)
    "SIM ABSENT" => :sim(:absent)
    "NET UP" => :network(:registered)
    "NET SEARCHING" => :network(:searching)
    "NET DENIED" => :network(:denied)
    "NET OFF" => :network(:off)
    "DATA UP" => :attached(true)
    "DATA DOWN" => :attached(false)
    "LINK UP" => :session_open(true)
    "LINK DOWN" => :session_open(false)
    else => :sim(:locked(try Tries.of(try number_after("SIM LOCKED ", words))))
  }
}

fn parse_notice(line: [u8]) -> Notice? {
  claim every notice: Notice { (result == notice) == wording.is_notice(line, notice) }

  match line {
    "+BOOT" => :booted
    "+NET UP" => :network_up
    "+NET DOWN" => :network_down
    "+DATA DOWN" => :data_down
    "+LINK DOWN" => :session_down
    else => :signal(try Bars.of(try number_after("+SIGNAL ", line)))
  }
}

fn number_after(prefix: [u8], line: [u8]) -> Int? {
  (try line.strip_prefix(prefix)).parse_digits(10)
}
