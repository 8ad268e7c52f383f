test parse_message {
  "#1 OK"             => :reply(1, :ok)
  "#2 ERROR"          => :reply(2, :error)
  "#3 FAILED"         => :reply(3, :failed)
  "#4 REFUSED"        => :reply(4, :refused)
  "#5 WRONG CODE"     => :reply(5, :wrong_code)
  "#6 SIM READY"      => :reply(6, :sim(:ready))
  "#7 SIM ABSENT"     => :reply(7, :sim(:absent))
  "#8 SIM LOCKED 0"   => :reply(8, :sim(:locked(0)))
  "#9 SIM LOCKED 3"   => :reply(9, :sim(:locked(3)))
  "#10 NET UP"        => :reply(10, :network(:registered))
  "#11 NET SEARCHING" => :reply(11, :network(:searching))
  "#12 NET DENIED"    => :reply(12, :network(:denied))
  "#13 NET OFF"       => :reply(13, :network(:off))
  "#14 DATA UP"       => :reply(14, :attached(true))
  "#15 DATA DOWN"     => :reply(15, :attached(false))
  "#16 LINK UP"       => :reply(16, :session_open(true))
  "#17 LINK DOWN"     => :reply(17, :session_open(false))
  "+BOOT"             => :notice(:booted)
  "+NET UP"           => :notice(:network_up)
  "+NET DOWN"         => :notice(:network_down)
  "+DATA DOWN"        => :notice(:data_down)
  "+LINK DOWN"        => :notice(:session_down)
  "+SIGNAL 5"         => :notice(:signal(5))
}

test "a line that the modem never sends isn't a message" {
  line =
    each("", "OK", "#", "#1", "# OK", "#-1 OK", "#1 OK ", "#1 SIM LOCKED 4", "+SIGNAL 6", "+HI")
  expect parse_message(line) is none
}

test "a tag that's too large doesn't wrap around to a small one" {
  expect parse_message("#18446744073709551617 OK") is none
}

test parse_block_header {
  "+AUDIO 1"    => 1
  "+AUDIO 1024" => 1024
  "+AUDIO 0"    => none
  "+AUDIO 1025" => none
  "+AUDIO -4"   => none
  "+AUDIO 1x"   => none
  "+AUDIO "     => none
}
