// What a program can show its guest.

import modem { BadSetting, CodeRefused, Offline, Stage, Status, Trouble }

fn phrase_of(status: Status) -> Text { "{status}" }

test phrase_of {
  :starting     => "starting the modem"
  :unlocking    => "unlocking the SIM"
  :attaching    => "attaching to the data service"
  :opening      => "opening the session"
  :online       => "online"
  :hanging_up   => "hanging up"
  :standing_by  => "standing by"
  :switched_off => "switched off"
}

test "each trouble has its stage and its phrase" {
  expected: List<(Trouble, Stage, Text)> = [
    (:modem_silent, :modem, "the modem isn't answering"),
    (:modem_error, :modem, "the modem has a fault"),
    (:modem_restarted, :modem, "the modem restarted by itself"),
    (:line_damaged, :modem, "bytes were damaged on the serial line"),
    (:no_sim, :sim, "there's no SIM"),
    (:code_needed, :sim, "the SIM needs its unlock code"),
    (:code_rejected, :sim, "the SIM rejected the unlock code"),
    (:sim_blocked, :sim, "the SIM is blocked"),
    (:searching, :network, "searching for a network"),
    (:denied, :network, "the network has refused this SIM"),
    (:attach_failed, :data, "couldn't attach to the data service"),
    (:detached, :data, "the data service dropped"),
    (:open_failed, :session, "couldn't reach the station"),
    (:refused, :session, "the station refused the session"),
    (:dropped, :session, "the session dropped"),
    (:stalled, :session, "the station's audio stopped"),
  ]

  expect Trouble.all.map(trouble => (trouble, trouble.stage, phrase_of(:down(trouble)))) == expected
}

test "each bad setting has its phrase" {
  expected: List<(BadSetting, Text)> = [
    (:apn, "apn has to be 1 to 100 letters, digits or any of . - _ :"),
    (:host, "host has to be 1 to 253 letters, digits or any of . - _ :"),
    (:port, "port can't be 0"),
    (:unlock_code, "unlock_code has to be 4 to 8 digits, and any saved_record has to be intact"),
    (:audio_timeout, "audio_timeout has to be more than 0"),
    (:idle_limit, "idle_limit has to be more than 0"),
  ]

  expect BadSetting.all.map(setting => (setting, "{setting}")) == expected
}

test "each refusal of a code has its phrase" {
  expected: List<(CodeRefused, Text)> = [
    (:not_4_to_8_digits, "an unlock code has to be 4 to 8 digits"),
    (:already_rejected, "the SIM has already rejected that code"),
    (:still_trying_another, "the SIM hasn't answered the last code yet"),
    (:not_needed, "the SIM doesn't need a code"),
  ]

  expect CodeRefused.all.map(refusal => (refusal, "{refusal}")) == expected
}

expect "{Offline {}}" == "the session isn't open"
