// The commands that the driver sends, and how they're spelled. PROTOCOL.md describes each one.

must not panic

import ./messages { BlockSize, Tag }
import ./wording

// These limits come from the standards for access point names, host names and SIM codes.
const max_apn_size = 100
const max_host_size = 253
const min_code_size = 4
pub const max_code_size = 8

// No Int has more digits.
const max_digits = 19

// The longest command is OPEN, which has a tag, a host and a port.
const max_command_size = 320

// Nothing else is allowed, since a space or a line break in a name would change its command.
const name_bytes = ascii_set_where(c => c.is_letter() or c.is_digit() or c is '.' | '-' | '_' | ':')

pub type Apn = Text where 1 <= it.size <= max_apn_size and it.skip(0, name_bytes) == it.size
pub type Host = Text where 1 <= it.size <= max_host_size and it.skip(0, name_bytes) == it.size
pub type Port = u16 where it > 0

pub data Destination { apn: Apn, host: Host, port: Port }

// A SIM's unlock code. It isn't text, so that it can't be printed by accident.
pub type Code { digits: [u8; max_code_size], size: Int }
  where min_code_size <= size <= max_code_size
  // A code has one form, so two that are sent alike are equal.
  claim every i in 0..max_code_size {
    if i < @size { @digits[i].is_digit() } else { @digits[i] == 0 }
  }

pub spec fn Code.spelling(self) -> [u8] { @digits[..@size] }

// Returns none unless the text is 4 to 8 digits.
pub fn Code.parse(text: [u8]) -> Code? {
  claim every code: Code { (result == code) == (text == code.spelling()) }

  if not (min_code_size <= text.size <= max_code_size) { return none }
  if not text.all(c => c.is_digit()) { return none }

  var digits = [u8(0); max_code_size]
  digits[..text.size].copy_from(text)
  Code { digits, size: text.size }
}

// Returns the digits, padded with zero bytes to the size of the longest code.
pub fn Code.padded(self) -> [u8; max_code_size] { @digits }

pub fn Code.from_padded(bytes: [u8]) -> Code? {
  claim every code: Code { (result == code) == (bytes == code.padded()) }

  found = try Code.parse(bytes[..bytes.find_or_end(0)])
  if bytes == found.padded() { found } else { none }
}

pub type Command =
  | sync
  | ask_sim
  | unlock(Code)
  | ask_network
  | radio_on
  | radio_off
  | ask_data
  | attach
  | detach
  | ask_session
  | open
  | close
  | restart

// One outgoing line, built without the heap.
pub type Line { buffer: [u8; max_command_size] = [0; max_command_size], size: Size = 0 }
  where size <= max_command_size

pub fn Line.bytes(self) -> [u8] { @buffer[..@size] }

pub fn command_line(tag: Tag, command: Command, to: Destination) -> Line {
  claim result.bytes() == wording.line_of(tag, command, to)

  var line = Line {}
  line.add("AT#")
  line.add_number(tag)
  line.add(" ")
  line.add(name_of(command))
  if command is :unlock(code) {
    line.add(code.digits[..code.size])
  } else if command is :attach {
    line.add(to.apn)
  } else if command is :open {
    line.add(to.host)
    line.add(" ")
    line.add_number(to.port)
  }

  line.add("\r\n")
  line
}

pub fn block_header(size: BlockSize) -> Line {
  claim result.bytes() == "AT+AUDIO " + decimal(size) + "\r\n"

  var line = Line {}
  line.add("AT+AUDIO ")
  line.add_number(size)
  line.add("\r\n")
  line
}

table name_of(command: Command) -> Str {
  :sync        => "SYNC"
  :ask_sim     => "SIM?"
  :unlock(_)   => "UNLOCK "
  :ask_network => "NET?"
  :radio_on    => "RADIO ON"
  :radio_off   => "RADIO OFF"
  :ask_data    => "DATA?"
  :attach      => "ATTACH "
  :detach      => "DETACH"
  :ask_session => "LINK?"
  :open        => "OPEN "
  :close       => "CLOSE"
  :restart     => "RESTART"
}

fn Line.add(edit self, bytes: [u8]) {
  require @size + bytes.size <= max_command_size

  claim @size == old @size + bytes.size
  claim @bytes() == (old self).bytes() + bytes

  @buffer[@size..@size + bytes.size].copy_from(bytes)
  @size += bytes.size
}

fn Line.add_number(edit self, number: Int) {
  require number >= 0, @size + max_digits <= max_command_size

  claim @size <= old @size + max_digits
  claim @bytes() == (old self).bytes() + decimal(number)

  proof number_reads_back(number, 0)
  var digits = [u8(0); max_digits], rest = number
  for at in reverse 0..max_digits {
    invariant rest >= 0 and decimal(number) == decimal(rest) + digits[at..]

    digits[at] = '0' + u8(rest % 10)
    rest /= 10
    if rest == 0 { return @add(digits[at..]) }
  }
}
