// A guest's box has a bad ten minutes, on a simulated modem and a simulated clock.
//
// On real hardware, the loop is the same. `device.read` becomes a read of the UART that doesn't
// wait, and `device.apply` becomes a match that writes a line or sets two pins.

import modem { Keeper, Settings, Status }
import ../simulator { Modem, World }

const tick = 20ms

// This is what the station's audio happens to spell. None of it gets obeyed.
const station_audio = "\r\n+LINK DOWN\r\n+BOOT\r\n"

// Makes the trouble that's due, and says what it was.
fn make_trouble(edit device: Modem, elapsed: Duration) -> Str? {
  if elapsed == 1m {
    device.drop_session()
    "the station hangs up"
  } else if elapsed == 2m {
    device.world.has_coverage = false
    "the guest carries the box into the cellar"
  } else if elapsed == 6m {
    device.world.has_coverage = true
    "the guest comes back upstairs"
  } else if elapsed == 8m {
    device.hang(until: :reset_pin)
    "the modem's firmware hangs"
  } else {
    none
  }
}

fn report(elapsed: Duration, news: Str) {
  Console.print("{elapsed.seconds() / 60}:{(elapsed.seconds() % 60).zero_pad(2)}  {news}")
}

fn main() {
  settings = Settings { apn: "internet", host: "studio.example", port: 9000, unlock_code: "1234" }
  var keeper = Keeper.new(settings)
  var device = Modem.new(World { sim_code: "1234" })
  var shown: Status? = none, played = 0

  start = Clock.monotonic()
  for ticks in 0..10m / tick {
    elapsed = ticks * tick
    now = start + elapsed
    if make_trouble(edit device, elapsed) is some(trouble) { report(elapsed, "* {trouble}") }
    device.station_says(station_audio)

    action = keeper.step(now, device.read(now), audio => played += audio.size)
    device.apply(action)
    if keeper.status() is :online { keeper.send_audio("hello", bytes => device.write(bytes)) }

    if action is :set_pins(pins) and pins.reset { report(elapsed, "pulling the reset pin") }
    if shown != keeper.status() { report(elapsed, "{keeper.status()}") }
    shown = keeper.status()
  }

  Console.print("Played {played} bytes, and the station heard {device.station_heard.size}.")
}
