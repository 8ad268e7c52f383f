fn spell(tag: Tag, command: Command) -> Text {
  to = Destination { apn: "internet", host: "studio.example", port: 9000 }
  command_line(tag, command, to).bytes().utf8_lossy()
}

test spell {
  1, :sync     => "AT#1 SYNC\r\n"
  10, :ask_sim => "AT#10 SIM?\r\n"
  99, :attach  => "AT#99 ATTACH internet\r\n"
  100, :open   => "AT#100 OPEN studio.example 9000\r\n"
}

test "any tag is written in full" (tag: Tag) { expect spell(tag, :close) == "AT#{tag} CLOSE\r\n" }

test "a code keeps its leading zeros" {
  digits = each("0012", "00000000", "98765")
  expect spell(3, :unlock(try Code.parse(digits))) == "AT#3 UNLOCK {digits}\r\n"
}

test "a code is 4 to 8 digits" {
  expect Code.parse(each("", "123", "123456789", "12a4", "+123", "1234\r\n")) is none
}

test "a name can't smuggle in another command" {
  name = each("", "a b", "a\r\nAT#1 RESTART", "é")
  expect Apn.of(name) is none and Host.of(name) is none
}

test "the longest command fits" {
  host = "h".repeat(253)
  line = command_line(Int.max_value(), :open, Destination { apn: "a", host, port: 65535 })
  expect line.bytes() == "AT#9223372036854775807 OPEN {host} 65535\r\n"
}

test "a block's header has its size" { expect block_header(160).bytes() == "AT+AUDIO 160\r\n" }
