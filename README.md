# modem
A driver that keeps a radio guest's box connected through a cellular modem. It powers the modem up, unlocks the SIM, waits for the network and opens a session with the station. It separates replies, notices and audio on the one serial line. When the connection drops, it finds the stage that was lost and carries on from there.

The modem is invented, and PROTOCOL.md is its data sheet. The package has a simulator of it.

## Using it
Add the package with `stet add DIR radio/modem`. A `Keeper` never waits and touches no device. You pass it the time and the bytes that have arrived, and it says what to do.

```stet
import radio/modem { Keeper, Settings }
import radio/modem/simulator { Modem }

fn main() {
  var keeper = Keeper.new(Settings { apn: "internet", host: "studio.example", port: 9000 })
  var device = Modem.new()  // This stands in for your UART and two pins.
  var now = Clock.monotonic(), speaker = List<u8>()

  while speaker.is_empty() {
    now += 10ms  // A real box sleeps, and reads its clock.
    device.station_says("You're on the air")

    match keeper.step(now, device.read(now), audio => speaker.extend(audio)) {
      :nothing => {}
      :write(line) => device.write(line.bytes())
      :set_pins(pins) => device.set_pins(pins)
    }
  }

  keeper.send_audio("Good morning", bytes => device.write(bytes))
  Console.print("{keeper.status()}: {speaker.utf8_lossy()}")  // online: You're on the air
}
```

| Call | What it does |
|-|-|
| `step(now, received, play)` | Passes the audio in `received` to `play`, and returns the next action. Call it every few milliseconds, even if nothing has arrived. |
| `send_audio(audio, write)` | Sends the guest's audio. It fails with `Offline` unless the status is `:online`. |
| `report_line_error(now)` | Tells the keeper of a UART overrun, or a parity or framing error. **Call it,** since lost bytes can't always be seen in the stream. |
| `status()` | `:online`, a step that's under way, or `:down(trouble)`, where `trouble.stage` is what was lost. It prints as a phrase. |
| `enter_code(digits)` | Takes an unlock code from a person, after `:code_needed` or `:code_rejected`. |
| `record()`, `rejected_count()` | The rejected codes as bytes to save, and how many they are. |
| `tries_left()`, `signal()` | The locked SIM's remaining tries, and the signal in bars. The signal is `none` from when the keeper finds the network lost, turns the radio off or starts the modem again, until the modem's next report. |

`Settings` also takes an `unlock_code`, and an `audio_timeout`. That's 10 seconds unless you change it, so set it to `none` if the station may send nothing.

For a longer story, with a dropped session, a cellar and a hung modem, run `stet run demo/main.stet`.

## Keeping rejected codes across a restart
The package stores nothing. Save `record()` whenever `rejected_count()` changes, and give those bytes to the next keeper. It never sends a code that's in the record, refuses one that's entered, and keeps them all in its own record.

```stet
import io
import radio/modem { Keeper, Settings }

fn start(settings: Settings) -> Keeper {
  record = io.read("rejected-codes") catch io.Error { reason: :missing, .. } {
    return Keeper.new(settings)
  }

  Keeper.new(settings, record)
}

// Call this after each step, before carrying out its action. `saved_count` starts as the new
// keeper's `rejected_count()`.
fn save_if_changed(keeper: Keeper, edit saved_count: Int) {
  if keeper.rejected_count() == saved_count { return }
  io.save("rejected-codes", keeper.record())
  saved_count = keeper.rejected_count()
}
```

The record takes 5 bytes, and 8 more for each code, which isn't encrypted. Once the SIM has accepted a different code, the configured one counts as rejected too. An entered code that worked isn't kept, so it has to be entered again after a restart. Given bytes that aren't a record, even empty ones, `Keeper.new` fails with `BadSetting.unlock_code`.

- **A record belongs to one SIM.** The keeper can't tell SIMs apart, and would refuse a code that's right for the new one. When the SIM or its code is changed, discard the record and make a new keeper.
- **What isn't saved can be sent again.** A person can enter a rejected code again, and the configured one is sent whenever a new keeper finds all three tries left, as it does after the right code was entered. Even so, restarts alone never cost a SIM more than one try.
- **The same goes for an answer that the box restarted too soon to read.** If that answer rejected the configured code, the missing try holds the code back until a keeper has seen another accepted, and recorded it.

## How it recovers
After any setback it asks about the SIM, the network, the data service and the session, in that order, and sets up only what's missing. The first retry is immediate, and later ones wait 1, 2, 4 and up to 30 seconds.

| What's wrong | What it does, gentlest first |
|-|-|
| No network | Waits, and turns the radio off and on every 10 minutes |
| It can't attach | Tries three times, and then turns the radio off and on |
| The session won't open, or its audio stops | Tries three times, attaches afresh, tries three more, and then turns the radio off and on |
| The station refuses or hangs up | Opens the session again |
| Damage on the line | Believes nothing until the modem has marked the start of a frame |
| The modem is silent or faulty three times in a row | Sends `RESTART`. After three more it pulls the reset pin, and after three more it cuts the power |

## What's proved
The laws are in proved.stet. They cover the parser, the state machine and the SIM lock, for any bytes and any order of events. The record's format has its claims in driver/record.stet.
- Once a block's header has been read, exactly its counted bytes come out as audio and none as a message, however they're split. A parser that has lost its place isn't fooled by any block's contents. Recognizing a header, and noticing damage, are only tested.
- Once a command has timed out, a reply with its tag changes nothing, and no later command gets that tag.
- A running modem is never restarted, reset or switched off while its line is undamaged, it doesn't restart by itself, and it answers its own commands properly within 2 seconds. That holds whatever it reports of the network, and however long attaching and opening take.
- After the first power-up, the reset pin only follows a restart command, and a power cut only follows the reset pin. That each takes three faults in a row is only tested.
- A code that's in the record is never sent, whatever is entered and however often the box restarts with its latest record. A code gets there once the SIM has answered `WRONG CODE` in time, and the configured one once the SIM has answered `OK` to another. Working out a lost answer is only tested.
- A record reads back as it was written, and no other bytes are accepted. Its count changes just when it does.
- With or without a record, and whatever is lost, the SIM lock lets a wrong code cost only one try over any restarts, if no code is entered meanwhile. It never records the SIM's own code. Both assume that it's given the SIM's true count and answers, and that the keeper does so is only tested.
- Any bars that are shown are the latest report, read since the keeper last found the network lost, turned the radio off or started the modem again. It counts as having had a network once it's told `NET UP` or goes online. A report that follows `+NET DOWN` stands through the search's replies. That other reports are shown and kept is only tested.
- No input makes `step` panic or loop forever, and it doesn't allocate, apart from what your closure does. Only the count of commands could overflow, after 2^56 of them.

## What's only tested
- The wording of lines in both directions, and the `Keeper` that joins the proved parts. The parser is also compared with a plain version on generated streams.
- That the connection does come back, from the right stage and after the waits above. The tests run single outages and generated storms against the simulator.

## Speed
The parser has one buffer of 36 bytes, and audio is never copied. bench/main.stet passes an hour of 64 kbit/s audio (31 MB) through `step`. On the development machine that took 3 ms in reads of 256 bytes, and 120 ms a byte at a time.
