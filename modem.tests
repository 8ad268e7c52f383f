fn settings() -> Settings {
  Settings { apn: "internet", host: "studio.example", port: 9000 }
}

// Talks to a keeper in the modem's own bytes.
type Wire {
  keeper: Keeper,
  now: MonotonicTime = MonotonicTime.distant_past(),
  played: List<u8> = [],
}

// Delivers the bytes, and returns what the keeper writes.
fn Wire.say(edit self, bytes: [u8], after: Duration = 0s) -> Text {
  @now += after
  action = @keeper.step(@now, bytes, audio => @played.extend(audio))
  if action is :write(line) { line.bytes().utf8_lossy() } else { "" }
}

fn padding() -> List<u8> { List.filled(1025, u8(0x16)) }

fn online() -> Wire {
  var wire = Wire { keeper: Keeper.new(Settings { ..settings(), unlock_code: "0042" }) }
  expect wire.say("") == "" and wire.say("", after: 1s) == "" and wire.say("") == ""
  expect wire.say("?~+BOOT\r\n", after: 4s) == "AT#1 SYNC\r\n"
  expect wire.say(concat([padding(), "#1 OK\r\n"])) == "AT#2 SIM?\r\n"
  expect wire.say("#2 SIM LOCKED 3\r\n") == "AT#3 UNLOCK 0042\r\n"
  expect wire.say("#3 OK\r\n") == "AT#4 NET?\r\n"
  expect wire.say("+SIGNAL 3\r\n#4 NET UP\r\n") == "AT#5 DATA?\r\n"
  expect wire.say("#5 DATA DOWN\r\n") == "AT#6 ATTACH internet\r\n"
  expect wire.say("#6 OK\r\n") == "AT#7 OPEN studio.example 9000\r\n"
  expect wire.say("#7 OK\r\n") == ""
  wire
}

test "a whole connection, byte for byte" {
  wire = online()
  expect wire.keeper.status() == :online and wire.keeper.signal() == 3
}

test "audio that spells the awaited reply is played, and the real reply is still awaited" {
  var wire = online()
  expect wire.say("", after: 5s) == "AT#8 LINK?\r\n"
  expect wire.say("+AUDIO 16\r\n\r\n#8 LINK DOWN\r\n\r\n") == ""
  expect wire.played == "\r\n#8 LINK DOWN\r\n" and wire.keeper.status() == :online
  expect wire.say("#8 LINK DOWN\r\n") == "AT#9 SIM?\r\n"
}

test "the rest of a block that paused isn't taken for messages" {
  var wire = online()
  _ = wire.say("+AUDIO 100\r\nab")
  expect wire.say("", after: 500ms) == "AT#8 SYNC\r\n"
  expect wire.say("\r\n#8 OK\r\n+SIGNAL 0\r\n") == ""
  expect wire.played == "ab" and wire.keeper.signal() == 3
  expect wire.say(concat([padding(), "#8 OK\r\n"])) == "AT#9 SIM?\r\n"
}

test "after an overrun, audio isn't taken for messages" {
  var wire = online()
  wire.keeper.report_line_error(wire.now)  // A block's header was lost here.
  expect wire.say("+SIGNAL 0\r\n") == "AT#8 SYNC\r\n"
  expect wire.keeper.signal() == 3
}

test "a program that calls late loses nothing" {
  var wire = online()
  expect wire.say("+AUDIO 4\r\nab", after: 5s) == "AT#8 LINK?\r\n"
  _ = wire.say("cd\r\n#8 LINK UP\r\n", after: 1m)
  expect wire.played == "abcd" and wire.keeper.status() == :online
}

test "each bad setting is named" {
  expect Keeper.new(Settings { ..settings(), apn: "" }) fails :apn
  expect Keeper.new(Settings { ..settings(), host: "a\r\nAT#1 RESTART" }) fails :host
  expect Keeper.new(Settings { ..settings(), port: 0 }) fails :port
  expect Keeper.new(Settings { ..settings(), unlock_code: "12" }) fails :unlock_code
  expect Keeper.new(Settings { ..settings(), audio_timeout: 0s }) fails :audio_timeout

  var keeper = Keeper.new(settings())
  expect keeper.enter_code("12ab") fails :not_4_to_8_digits
}

test "of several bad settings, the first is named" {
  expect Keeper.new(Settings { apn: "", host: "", port: 0 }) fails :apn
}

test "an idle limit has to be more than zero" {
  expect Keeper.new(Settings { ..settings(), idle_limit: each(0s, -1s) }) fails :idle_limit
  expect Keeper.new(Settings { ..settings(), idle_limit: 1us }) succeeds
  expect "{BadSetting.idle_limit}" == "idle_limit has to be more than 0"
}

test "bytes that aren't a record are a bad setting" {
  saved = Keeper.new(settings()).record()
  expect Keeper.new(settings(), saved).record() == saved
  expect Keeper.new(settings(), saved[..each(0..saved.size)]) fails :unlock_code
  expect Keeper.new(settings(), "1234".bytes) fails :unlock_code
}

fn sent_for(keeper: Keeper, audio: [u8]) -> Text {
  var sent = List<u8>()
  keeper.send_audio(audio, bytes => sent.extend(bytes))
  sent.utf8_lossy()
}

test "audio is sent in counted blocks" {
  wire = online()
  full = "x".repeat(1024)
  expect sent_for(wire.keeper, "") == ""
  expect sent_for(wire.keeper, "AT#1 RESTART\r\n") == "AT+AUDIO 14\r\nAT#1 RESTART\r\n\r\n"
  expect sent_for(wire.keeper, full) == "AT+AUDIO 1024\r\n{full}\r\n"
  expect sent_for(wire.keeper, "{full}y") == "AT+AUDIO 1024\r\n{full}\r\nAT+AUDIO 1\r\ny\r\n"
}

test "audio is refused while the session is down" {
  var wire = online()
  _ = wire.say("+LINK DOWN\r\n")
  expect sent_for(wire.keeper, "hello") fails Offline {}
}

// Waits for the keeper to write a line.
fn Wire.next_line(edit self) -> Text {
  var line = ""
  while line.is_empty() { line = @say("", after: 100ms) }
  line
}

// Answers a run of commands, each of which follows at once on the last reply.
fn Wire.answer(edit self, exchanges: [(Str, Str)]) {
  var line = @next_line()
  for (command, reply) in exchanges {
    (tag, words) = line.trim_prefix("AT").cut(' ')
    expect words == "{command}\r\n"
    line = @say("{tag} {reply}\r\n")
  }
}

fn online_with_four_bars() -> Wire {
  var wire = online()
  _ = wire.say("+SIGNAL 4\r\n")
  expect wire.keeper.signal() == 4
  wire
}

test "the bars go with the network, and a report during the search stands" {
  var wire = online_with_four_bars()
  _ = wire.say("+NET DOWN\r\n")
  expect wire.keeper.signal() is none
  _ = wire.say("+SIGNAL 1\r\n")
  for _ in 0..12 {
    wire.answer([("SIM?", "SIM READY"), ("NET?", "NET SEARCHING")])
  }

  expect wire.keeper.signal() == 1
}

test "the bars go when the network is found lost by asking" {
  var wire = online_with_four_bars()
  wire.answer([("LINK?", "LINK DOWN"), ("SIM?", "SIM READY"), ("NET?", "NET SEARCHING")])
  expect wire.keeper.signal() is none
}

test "the bars go when a hung modem is restarted, though its start is never heard" {
  var wire = online_with_four_bars()
  while not wire.say("", after: 100ms).contains("RESTART") { expect wire.keeper.signal() == 4 }

  var action = Action.nothing
  while action != :set_pins(Pins { power: true, reset: false }) {
    expect wire.keeper.signal() is none
    wire.now += 100ms
    action = wire.keeper.step(wire.now, "", _ => {})
  }

  _ = wire.say("?~+BOOT\r\n", after: 2s)
  expect wire.next_line().contains("SYNC")
  _ = wire.say(padding())
  expect wire.keeper.signal() is none
  _ = wire.say("+SIGNAL 3\r\n")
  expect wire.keeper.signal() == 3
}

// A keeper that has found its place on the line, and has just written a command.
fn awaiting_reply(status: Status) -> Wire {
  var wire = Wire { keeper: Keeper.new(Settings { ..settings(), unlock_code: "0042" }) }
  expect wire.next_line() == "AT#1 SYNC\r\n"
  _ = wire.say(padding())

  replies = ["OK", "SIM LOCKED 3", "OK", "NET UP", "DATA DOWN", "OK", "OK", "LINK DOWN"]
  for at, reply in replies {
    if wire.keeper.status() == status and at > 0 { break }
    if wire.say("#{at + 1} {reply}\r\n").is_empty() { _ = wire.next_line() }
  }

  expect wire.keeper.status() == status
  wire
}

fn each_status() -> Status {
  each(Status.starting, :unlocking, :attaching, :opening, :online, :down(:dropped))
}

test "audio is played whatever the status is" {
  status = each_status()
  var wire = awaiting_reply(status)
  expect wire.say("+AUDIO 7\r\n+BO") == "" and wire.played == "+BO"
  expect wire.say("OT\r\n\r\n") == "" and wire.played == "+BOOT\r\n"
  expect wire.keeper.status() == status
}

test "a frame may pause for less than 500 ms and no longer, whatever the status is" {
  status = each_status()
  var wire = awaiting_reply(status)
  _ = wire.say(each("+SIG", "+AUDIO 4\r\n", "+AUDIO 4\r\nab", "+AUDIO 2\r\nab", "+AUDIO 1\r\na\r"))
  expect wire.say("", after: 500ms - 1us) == "" and wire.keeper.status() == status
  expect wire.say("", after: 1us).ends_with(" SYNC\r\n")
  expect wire.keeper.status() == :down(:line_damaged)
}

test "a late reply doesn't complete a later command, whatever it says" {
  var wire = awaiting_reply(:attaching)
  expect wire.say("", after: 30s) == "AT#7 SIM?\r\n"
  _ = wire.say("#7 SIM READY\r\n")
  _ = wire.say("#8 NET UP\r\n")
  expect wire.say("#9 DATA DOWN\r\n") == "AT#10 ATTACH internet\r\n"

  expect wire.say("#6 {each("OK", "FAILED", "REFUSED", "ERROR")}\r\n") == ""
  expect wire.keeper.status() == :attaching
  expect wire.say("#10 OK\r\n") == "AT#11 OPEN studio.example 9000\r\n"
}

test "a poor signal is shown, and isn't held against the modem" {
  status = each_status()
  var wire = awaiting_reply(status)
  for bars in [5, 4, 3, 2, 1, 0, 0, 0] {
    expect wire.say("+SIGNAL {bars}\r\n") == ""
    expect wire.keeper.signal() == bars and wire.keeper.status() == status
  }
}

test "a code whose answer was lost isn't accepted because the SIM is missing or the modem boots" {
  var wire = awaiting_reply(:starting)
  wire.keeper.enter_code("5555")
  expect wire.say("#2 SIM LOCKED 3\r\n") == "AT#3 UNLOCK 5555\r\n"
  if each(true, false) {
    expect wire.say("+BOOT\r\n") == "AT#4 SIM?\r\n"
  } else {
    expect wire.say("") == "" and wire.say("", after: 2s) == "AT#4 SIM?\r\n"
  }

  _ = wire.say("#4 SIM ABSENT\r\n")
  expect wire.keeper.rejected_count() == 0

  wire.answer([("SIM?", "SIM LOCKED 2")])
  expect wire.keeper.enter_code("5555") fails :already_rejected
  expect wire.keeper.enter_code("0042") succeeds
}

test "audio is sent just while the status is online" {
  status = each_status()
  wire = awaiting_reply(status)
  if status is :online {
    expect sent_for(wire.keeper, "hi") == "AT+AUDIO 2\r\nhi\r\n"
  } else {
    expect sent_for(wire.keeper, "hi") fails Offline {}
  }
}

test "after a line error nothing is played or believed, whatever the status is" {
  var wire = awaiting_reply(each_status())
  wire.keeper.report_line_error(wire.now)
  expect wire.say("+SIGNAL 2\r\n+AUDIO 1\r\na\r\n").ends_with(" SYNC\r\n")
  expect wire.keeper.signal() is none and wire.played == ""
  _ = wire.say(concat([padding(), "+SIGNAL 4\r\n+AUDIO 1\r\nb\r\n"]))
  expect wire.keeper.signal() == 4 and wire.played == "b"
}

test "an entered code is sent whole, and may use the last try" {
  digits = each("0000", "00420", "98765432")
  var wire = awaiting_reply(:starting)
  wire.keeper.enter_code(digits)
  expect wire.say("#2 SIM LOCKED 1\r\n") == "AT#3 UNLOCK {digits}\r\n"
  expect wire.keeper.tries_left() == 1
}

test "a silent session is closed after the audio timeout that was set, if any" {
  (chosen, silence) = each<(Settings, Duration?)>(
    (settings(), 10s),
    (Settings { ..settings(), audio_timeout: 17s }, 17s),
    (Settings { ..settings(), audio_timeout: none }, none),
  )
  var wire = Wire { keeper: Keeper.new(chosen) }
  _ = wire.next_line()
  _ = wire.say(padding())
  for at, reply in ["OK", "SIM READY", "NET UP", "DATA UP", "LINK UP"] {
    _ = wire.say("#{at + 1} {reply}\r\n")
  }

  opened = wire.now
  var closed_after: Duration? = none
  while closed_after is none and wire.now - opened < 1m {
    (tag, words) = wire.next_line().trim_prefix("AT").cut(' ')
    if words == "CLOSE\r\n" { closed_after = wire.now - opened }
    if words == "LINK?\r\n" { expect wire.say("{tag} LINK UP\r\n") == "" }
  }

  expect closed_after == silence
}

test "a step that comes after the idle limit reads its bytes first, which may put the box online" {
  var wire = Wire { keeper: Keeper.new(Settings { ..settings(), idle_limit: 10m }) }
  _ = wire.next_line()
  _ = wire.say(padding())
  for at, reply in ["OK", "SIM READY", "NET UP", "DATA UP"] {
    _ = wire.say("#{at + 1} {reply}\r\n")
  }

  (received, status) = each(("#5 LINK UP\r\n", Status.online), ("", Status.switched_off))
  _ = wire.say(received, after: 10m)
  expect wire.keeper.status() == status
}
