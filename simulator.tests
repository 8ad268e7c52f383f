import sim
import tasks

fn at(elapsed: Duration) -> MonotonicTime { MonotonicTime.distant_past() + elapsed }

fn Modem.ask(edit self, line: Str, then_wait_until: Duration) -> Text {
  @write("{line}\r\n")
  @read(at(then_wait_until)).utf8_lossy()
}

test "the simulator follows the data sheet from power to audio" {
  var modem = Modem.new(World { sim_code: "1234" })
  modem.apply(:set_pins(Pins { power: true, reset: false }))
  expect modem.ask("AT#1 SIM?", 2s) == "+BOOT\r\n"
  expect modem.ask("AT#2 UNLOCK 1111", 2s) == "#2 WRONG CODE\r\n" and modem.wrong_codes == ["1111"]
  expect modem.ask("AT#3 SIM?", 2s) == "#3 SIM LOCKED 2\r\n"
  expect modem.ask("AT#4 UNLOCK 1234", 5s) == "#4 OK\r\n+NET UP\r\n+SIGNAL 4\r\n"
  expect modem.ask("AT#5 ATTACH internet", 5s) == ""
  expect modem.ask("AT#6 DATA?", 6s) == "#6 DATA DOWN\r\n#5 OK\r\n"
  expect modem.ask("AT#7 OPEN studio 9000", 7s) == "#7 OK\r\n"

  modem.station_says("hi")
  expect modem.ask("AT+AUDIO 4\r\na\r\nb", 7s) == "+AUDIO 2\r\nhi\r\n"
  expect modem.station_heard == "a\r\nb"
}

test "a hang is only cured by a restart that's strong enough" {
  var modem = Modem.new()
  modem.apply(:set_pins(Pins { power: true, reset: false }))
  _ = modem.read(at(2s))
  modem.hang(until: :reset_pin)
  expect modem.ask("AT#1 RESTART", 9s) == "" and modem.ask("AT#2 SIM?", 9s) == ""
  for reset in [true, false] { modem.apply(:set_pins(Pins { power: true, reset })) }
  expect modem.read(at(11s)) == "+BOOT\r\n"
  expect modem.restarts == [Restart.command, :reset_pin]
}

fn started(quirks: Quirks = Quirks {}) -> Modem {
  var modem = Modem.new()
  modem.apply(:set_pins(Pins { power: true, reset: false }))
  expect modem.read(at(2s)) == "+BOOT\r\n"
  modem.quirks = quirks
  modem
}

test "a slow modem answers in order" {
  var modem = started(Quirks { reply_delay: 1s })
  expect modem.ask("AT#1 SIM?", 2500ms) == ""
  modem.quirks.reply_delay = 0s
  expect modem.ask("AT#2 DATA?", 3s - 1us) == ""
  expect modem.read(at(3s)) == "#1 SIM READY\r\n#2 DATA DOWN\r\n"
}

test "a noisy modem makes noise all through its start, and forgets what it was asked" {
  var modem = started(Quirks { reply_delay: 1s, boot_time: 3s, boot_noise: 40 })
  modem.write("AT#1 SIM?\r\n")
  modem.crash()
  expect modem.read(at(3500ms)).size == 20
  rest = modem.read(at(5s))
  expect rest.size == 27 and rest.ends_with("+BOOT\r\n")
}

test "a change of signal is reported, unless the radio is off" {
  var modem = started()
  modem.change_signal(0)
  expect modem.ask("AT#1 RADIO OFF", 2s) == "+SIGNAL 0\r\n#1 OK\r\n"
  modem.change_signal(1)
  expect modem.ask("AT#2 RADIO ON", 5s) == "#2 OK\r\n+NET UP\r\n+SIGNAL 1\r\n"
}

test "an internal fault gives ERROR until a restart that's strong enough" {
  var modem = started()
  modem.break_down(until: :reset_pin)
  expect modem.ask("AT#1 SYNC", 2s) == "#1 ERROR\r\n"
  expect modem.ask("AT#2 RESTART", 2s) == "#2 ERROR\r\n"

  modem.break_down(until: :command, prefix: "DATA")
  expect modem.ask("AT#3 LINK?\r\nAT#4 DATA?", 2s) == "#3 LINK DOWN\r\n#4 ERROR\r\n"
  expect modem.ask("AT#5 RESTART", 4s) == "+BOOT\r\n"
  expect modem.ask("AT#6 DATA?", 4s) == "#6 DATA DOWN\r\n"
}

test "a block is only accepted if the data sheet allows its size" {
  sim.allow_panics(1)
  size = each(0, 1, 1024, 1025)
  is_accepted = tasks.isolated(() => {
    var modem = started()
    modem.write("AT+AUDIO {size}\r\n{"x".repeat(size)}\r\n")
    true
  }) catch _ {
    false
  }

  expect is_accepted == (size is 1 | 1024)
}

fn attached() -> Modem {
  var modem = started()
  _ = modem.read(at(5s))
  expect modem.ask("AT#1 ATTACH internet", 6s) == "#1 OK\r\n"
  modem
}

test "stations are told apart by host and port" {
  studio = Station { host: "studio", port: 9000 }
  other = each(Station { ..studio, host: "booth" }, Station { ..studio, port: 9001 })
  var modem = attached()
  modem.world.refusing = [other]
  expect modem.ask("AT#2 OPEN {other.host} {other.port}", 7s) == "#2 REFUSED\r\n"
  expect modem.station() is none
  expect modem.ask("AT#3 OPEN studio 9000", 8s) == "#3 OK\r\n" and modem.station() == studio

  modem.station_says("yes", from: studio)
  modem.station_says("no", from: other)
  expect modem.ask("AT+AUDIO 2\r\nhi", 8s) == "+AUDIO 3\r\nyes\r\n"
  expect modem.heard_by(studio) == "hi" and modem.heard_by(other) == ""

  modem.world.refusing = []
  expect modem.ask("AT#4 OPEN {other.host} {other.port}", 9s) == "#4 OK\r\n"
  expect modem.station() == studio
  expect modem.ask("AT#5 CLOSE", 9s) == "#5 OK\r\n" and modem.station() is none
  modem.station_says("late", from: studio)
  expect modem.read(at(10s)) == ""
}

test "CLOSE cancels every OPEN that's waiting, and no ATTACH" {
  var modem = attached()
  modem.write("AT#2 OPEN studio 9000\r\nAT#3 ATTACH internet\r\nAT#4 OPEN booth 9000\r\n")
  expect modem.ask("AT#5 CLOSE", 1m) == "#5 OK\r\n#3 OK\r\n" and modem.station() is none
}
