# modem
A driver that keeps a radio guest's box connected through a cellular modem. It powers the modem up, unlocks the SIM, waits for the network and opens a session with the station. It separates replies, notices and audio on the one serial line. When the connection drops, it finds the stage that was lost and carries on from there. Your program can hang up, call another station or switch the modem off, and a box that's left idle can switch itself off.

The modem is invented, and PROTOCOL.md is its data sheet. The package has a simulator of it.

## Using it
Add the package with `stet add DIR radio/modem`. A `Keeper` never waits and touches no device. You pass it the time and the bytes that have arrived, and it says what to do.

```stet
import radio/modem { Keeper, Settings }
import radio/modem/simulator { Modem }

fn main() {
  var keeper = Keeper.new(Settings { apn: "internet", host: "studio.example", port: 9000 })
  var device = Modem.new()  // This stands in for your UART and two pins.
  var now = Clock.monotonic(), speaker = List<u8>()

  while speaker.is_empty() {
    now += 10ms  // A real box sleeps, and reads its clock.
    device.station_says("You're on the air")

    match keeper.step(now, device.read(now), audio => speaker.extend(audio)) {
      :nothing => {}
      :write(line) => device.write(line.bytes())
      :set_pins(pins) => device.set_pins(pins)
    }
  }

  keeper.send_audio("Good morning", bytes => device.write(bytes))
  Console.print("{keeper.status()}: {speaker.utf8_lossy()}")  // online: You're on the air
}
```

| Call | What it does |
|-|-|
| `step(now, received, play)` | Passes the audio in `received` to `play`, and returns the next action. Call it every few milliseconds, even if nothing has arrived. `play` may wait for the speaker. Carry out each action before the next step, and **pass each step all that has arrived** by its `now`, or a reply that's left waiting makes the modem look silent. |
| `send_audio(audio, write)` | Sends the guest's audio. It fails with `Offline` unless the status is `:online`. Queue less than a second of it for the UART, since a command that waits behind it makes the modem look silent. |
| `report_line_error(now)` | Tells the keeper of a UART overrun, or a parity or framing error. **Call it, just where the bytes were lost,** since they can't always be seen in the stream. |
| `call(now, host, port)`, `hang_up(now)`, `switch_off(now)` | Change what the keeper keeps up. See the next section. |
| `status()` | `:online`, `:standing_by`, `:switched_off`, a step that's under way, or `:down(trouble)`, where `trouble.stage` is what was lost. It prints as a phrase. |
| `enter_code(digits)` | Takes an unlock code from a person, after `:code_needed` or `:code_rejected`. The status can take 5 seconds to change. From when the keeper finds the SIM unlocked until it next finds it locked, this fails with `CodeRefused.not_needed`, unless another reason applies. A code that's entered before the SIM's first answer is taken, in place of the configured one. |
| `record()`, `rejected_count()` | The rejected codes as bytes to save, and how many they are. |
| `tries_left()`, `signal()` | The locked SIM's remaining tries, and the signal in bars. The signal is `none` from when the keeper finds the network lost, turns the radio off or starts the modem again, until the modem's next report. |

`Settings` also takes an `unlock_code`, an `idle_limit` (see below) and an `audio_timeout`. That's 10 seconds unless you change it, so set it to `none` if the station may send nothing.

For a longer story, with a dropped session, a cellar and a hung modem, run `stet run demo/main.stet`.

## Hanging up, calling and switching off
A new keeper calls the station in its settings. You can make a request at any time, even before the first step, and the latest one stands. `step` carries it out, so keep calling that.

| Request | What the keeper does once it has left its station |
|-|-|
| `hang_up(now)` | Stands by. It keeps the modem, the SIM, the network and the data service up, and checks them every 5 seconds. |
| `call(now, host, port)` | Keeps a session with this station, which inherits none of the last one's failures or waits. It fails with `BadSetting.host` or `BadSetting.port` as the settings do. A refusal changes nothing. Calling the station that's already wanted, with the same spelling and port, only begins the idle count afresh. |
| `switch_off(now)` | Cuts the power, within 5 seconds whatever the modem does. It first waits for the answer to a code that has been sent, so that the record has it. A later call or hang-up starts the modem, once it has had a second without power. Entered and rejected codes are remembered, and faults, remedies and waits begin afresh. |

From the request on, `send_audio` fails and nothing of the old station is played, even the rest of a block. A status of `:online` or `:opening` becomes `:hanging_up`. A session that may be open or opening gets `CLOSE` until the modem confirms it or is switched off, even if you call the same station straight back.

## Switching off an idle box
With `idle_limit: 10m` in its settings, a keeper that has been idle for 10 minutes switches off at its next step, just as if you had called `switch_off`. There's no limit unless you give one, and one of zero or less fails with `BadSetting.idle_limit`.

The count begins at the first step, or at a request before it, and afresh at each hang-up or accepted call. So to keep a box that has hung up awake while the guest presses its buttons, hang up again. Refused calls, troubles, remedies and restarts of the modem don't begin it afresh.

| The box | At the limit |
|-|-|
| Has hung up | Switches off, whatever its status is |
| Is on a call that's online, or has been | Stays on, since a dropped connection has to come back. **Hang up when the interview is over,** even if the station has ended the session |
| Is on a call that has never been online, and may just lack coverage: `:attaching`, `:opening`, or down with `:searching`, `:attach_failed`, `:detached`, `:open_failed` or `:line_damaged` | Stays on, since poor coverage alone never cuts the power. The count stands still while that lasts, and carries on afterward |
| Is on any other call, as with no SIM, a missing code or a station that refuses | Switches off |

## Keeping rejected codes across a restart
The package stores nothing. Save `record()` whenever `rejected_count()` changes, and give those bytes to the next keeper. It never sends a code that's in the record, refuses one that's entered, and keeps them all in its own record.

```stet
import io
import radio/modem { Keeper, Settings }

fn start(settings: Settings) -> Keeper {
  record = io.read("rejected-codes") catch io.Error { reason: :missing, .. } {
    return Keeper.new(settings)
  }

  Keeper.new(settings, record)
}

// Call this after each step, before carrying out its action. `saved_count` starts as the new
// keeper's `rejected_count()`.
fn save_if_changed(keeper: Keeper, edit saved_count: Int) {
  if keeper.rejected_count() == saved_count { return }
  io.save("rejected-codes", keeper.record())
  saved_count = keeper.rejected_count()
}
```

The record takes 5 bytes, and 8 more for each code, which isn't encrypted. Once the SIM has accepted a different code, the configured one counts as rejected too. An entered code that worked isn't kept, so it has to be entered again after a restart. Given bytes that aren't a record, even empty ones, `Keeper.new` fails with `BadSetting.unlock_code`.

- **A record belongs to one SIM.** The keeper can't tell SIMs apart, and would refuse a code that's right for the new one. When the SIM or its code is changed, discard the record and make a new keeper.
- **What isn't saved can be sent again.** A person can enter a rejected code again, and the configured one is sent whenever a new keeper finds all three tries left, as it does after the right code was entered. Even so, restarts alone never cost a SIM more than one try.
- **The same goes for an answer that the box restarted too soon to read.** If that answer rejected the configured code, the missing try holds the code back until a keeper has seen another accepted, and recorded it.

## How it recovers
After any setback it asks about the SIM, the network, the data service and the session, in that order, and sets up only what's missing. The first retry is immediate, and later ones wait 1, 2, 4 and up to 30 seconds.

| What's wrong | What it does, gentlest first |
|-|-|
| No network | Waits, and turns the radio off and on every 10 minutes |
| It can't attach | Tries three times, and then turns the radio off and on |
| The session won't open, or its audio stops | Tries three times, attaches afresh, tries three more, and then turns the radio off and on |
| It still can't attach or open once the radio has been turned off | The same, but it keeps trying each step for at least 5 minutes, in case the network is just slow |
| The audio comes back before `CLOSE` has been returned | Checks at once, and keeps the session if it's open, with a fresh audio timeout. The stall still lengthens later waits |
| The station refuses or hangs up | Opens the session again |
| Damage on the line | Believes nothing until the modem has marked the start of a frame |
| Damage while it's attaching or opening | Doesn't hold it against the modem once a clean check has got back to either step. A try that's interrupted 30 seconds or more after it began has failed |
| The modem is silent or faulty three times in a row | Sends `RESTART`. After three more it pulls the reset pin, and after three more it cuts the power |
| The modem restarts by itself three times within 5 minutes | Applies the next of those remedies, whatever worked in between. A start while the keeper is waiting to retry doesn't count, and the count begins afresh after any remedy or switching off |

## Limits
- **A network may take up to 5 minutes for each of `ATTACH` and `OPEN`.** Any steady delay up to that connects within 30 minutes. A slower network may never connect, and has the radio turned off at least every 30 minutes if it never answers.
- **A session that only trickles is kept,** however little audio gets through. But a line error during a stall's wait hides any audio that follows, so that session is still closed.
- **Requests can change when a modem's fault is found.** `CLOSE` may find a hang before the next check would have, and a box that's standing by finds nothing wrong with `OPEN`.
- **A line error has to be reported just where the bytes were lost.** Pass `step` the bytes from before it first. If your program can't tell where that was, discard all that's waiting, and then report it. Otherwise audio can be taken for a message.
- **Damage that isn't reported can turn audio into a message,** as when just a block's header is lost. It's only caught if it breaks a line or a block's ending.
- **Audio that's sent can be read as a command,** by a modem that finishes starting partway through a block. Real audio is very unlikely to spell one.
- **Pacing the audio that's sent is your program's job.** A long queue gets a healthy modem restarted.
- **A block that's only partly written gets the modem reset,** since it takes the next commands for the rest of the block. Only call `send_audio` when the UART's queue has room for all of it, or keep what didn't fit and write that first.
- **A new keeper can play audio that the last one left on the line.** To keep that from the guest, drop what's played until the new keeper is online.
- **After a slow `OPEN`, the guest may hear the station for a minute before being heard.** Show the guest the status, or drop what's played until it's `:online`.
- **A code that's entered just before the idle limit may wait for the next call.** To have it tried now, repeat the call or the hang-up when it's entered, which begins the count afresh.
- **A code whose rejection was never read or saved may be sent once more,** when the SIM has its tries back.
- **A `+BOOT` that's lost in noise can't be counted,** so a modem that keeps crashing and starts noisily may get no remedy. A program that sees it stay off the air can switch off and call again.
- **A crash of the modem can leave traces.** Partway through a block, it can play up to 1,024 bytes of noise. A slow and noisy start can get a needless `RESTART`. If `+BOOT` is lost during a search, that search's bars stay.
- **The keeper's own reset can play noise,** if it cuts a block short. To keep that from the guest, drop what's played while the status is down with a trouble whose stage is `:modem`.
- **The simulator panics if it finishes starting partway through a command.** A test that paces the line should still pass each command to `write` whole.

## What's proved
The laws are in proved.stet and laws/. Those about `step` pass it a closure that keeps the audio or drops it, so they say nothing of what yours does.

The *state machine* is the part of a keeper that decides what to do next. A *request* is a call, a hang-up or switching off, whether your program or the idle limit asks for that. Where a rule holds until the modem fails, **a command or a reply that the line loses can count as the modem failing,** since the keeper can't tell it from silence.

**The wire.** driver/wording.stet and driver/framing.stet restate PROTOCOL.md, and the code is held to them. That they restate it correctly is only tested.
- A line of up to 35 bytes is read as a block's header, a reply or a notice just when it spells one. Any other line, or a block with the wrong ending, is damage. Each command is spelled as the data sheet says, and none can be taken for another.
- For any bytes in any pieces, `step` plays just the audio that they hold, so long as a station is wanted and any earlier one is known to be gone. Otherwise it plays nothing.
- `step` tells the state machine just what was on the line, and when to switch off for the idle limit. It returns just what the state machine orders. A frame that pauses for 500 ms counts as damage, and so does a reported line error.
- `OPEN` names the station of the last call that was accepted. A call is refused just for a bad host or port. A refusal changes neither the station nor the state machine, and nor does calling the station that's wanted.

**The brief's four rules,** of a `Keeper` and the calls that a program makes. The last three hold through any requests.
- Of any run of proper frames, just the audio is played and just the messages are heard, whatever the audio spells and however it's split. After a line error that cuts the start off a frame, and is reported just there, nothing is played or heard until the modem's next padding, and then everything is. A keeper that has left its station hears just the same messages. Both assume that no request comes partway, that no frame pauses for 500 ms, and that the line does no damage that isn't reported. Neither covers the audio that's sent, or a block that a restart of the modem cuts short.
- Once a step has reached an awaited command's deadline, no later command gets its tag, and each later step does just what it would if no reply with that tag had come.
- A running modem is never restarted, reset or switched off unasked while its line is undamaged, it doesn't restart by itself, and it answers its own commands properly within 2 seconds of the step after the one that returned them, however long that one took. That's judged by the bytes in each direction, and holds whatever it reports of the network or the signal, and however long attaching and opening take. After a request, any `ERROR` counts as an improper answer, even a late one. The idle limit has its own rules below, and does switch off a box that has hung up in poor coverage.
- A code that the SIM has rejected isn't sent again by that keeper, even if the rejection was lost, or by a keeper whose record has it. The SIM's own code is never recorded. With or without a record, the SIM keeps two tries, or all that it had if that's fewer, less one for each code that's entered. These hold whatever is lost, late or entered, and however often the box or the modem restarts. They assume one SIM that nothing else uses, and that any reply to `SIM?` or `UNLOCK` is the SIM's true answer, `ERROR` or `SIM ABSENT`.

**More of a `Keeper`.**
- It never switches itself off without an idle limit, before the whole limit has passed, while it's online, or while a call that has been online is still wanted. The limit has to pass on top of all the time that a call spent in a status that may just be a lack of coverage. A box that has hung up begins to switch off at the first step that reaches the limit.
- No history leaves a keeper stuck: if a step does nothing, and the next two come after 30 and 60 seconds of silence, one of them acts, unless it has switched off as asked. While it has lost its place on the line, it writes no command but `SYNC` or `RESTART`.
- No input makes `step` panic or loop forever, and it doesn't allocate, apart from what your closure does. Only the count of commands could overflow, after 2^56 of them.

**The state machine and the record,** for any order of events. `step` is tied to these as above.
- After the first power-up, the reset pin only follows a restart command, and a power cut only follows the reset pin or a request to switch off.
- After a third unexpected `+BOOT` within 5 minutes, the next step applies a remedy or switches off, whatever came between them. Any other `+BOOT` only calls for one as a third fault in a row.
- Audio is only played, the status is only online and `OPEN` is only sent while a station is wanted and nothing can be left of an earlier one. That takes the modem's `OK` to a `CLOSE` that followed the earlier station's last `OPEN`, or to a command that followed a power cut. While the status is online, audio is played. This covers one keeper's stations, and not audio that an earlier keeper left on the line.
- While a request to switch off stands, the only commands are `SYNC` and `CLOSE`, and the power is cut by the first step that's 4 seconds after it. From then on the keeper does nothing, plays nothing and shows "switched off" with no bars, until another request has come and a second has passed. The next step then puts the power back.
- Making a call or hanging up doesn't disturb work on the modem, the SIM, the network or the data service. It leaves alone the modem's faults and remedies, the awaited command, the wait, the search's deadline and the count of tries to attach. That's proved while the status names one of those stages, and the keeper hasn't got to `LINK?` or `OPEN`.
- A running modem with no other fault is never restarted, reset or power cycled for damage on the line, in any coverage, so long as a clean check comes before the next damage. That's one that finds the session open, finds no SIM or network, or sends its next command after finding the data service or the session down.
- The idle limit spares a call that's searching, attaching or opening, in any coverage, until a request comes, the modem fails, the SIM is found missing or locked, or the network or the station refuses. It spares it through line errors too, unless they make the modem look silent.
- Once the keeper has found that the network is back, or has been online, it doesn't detach or turn the radio off until it has tried to attach or open, the audio has stopped, or the network is lost again.
- `CLOSE` is only sent after a request, after a stall with no audio heard since, or to repeat one that wasn't confirmed. Without a request, a stalled keeper isn't online again until audio has come before `CLOSE`, or `CLOSE` has been confirmed. Audio changes no count of the modem's faults and no remedy, and ends no wait unless the status is stalled.
- A code that's in the record is never sent, whatever the modem says, whatever is entered and however often the box restarts with its latest record. A code gets there once the SIM has answered `WRONG CODE`, and the configured one once the SIM has answered `OK` to another. That's only proved of an answer that the keeper is still waiting for.
- A `WRONG CODE` that comes within 2 seconds of the next step, or of an earlier request to switch off, always gets into the record, and the status isn't "switched off" while one may still come. That holds through any requests, unless damage, `+BOOT` or another reply to that command comes first.
- From when the keeper finds the SIM unlocked until it next finds it locked, each code is refused. At other times a code of 4 to 8 digits is taken, unless it was rejected or another is being tried. A refusal changes nothing, and the only code that's sent is the last one taken, or else the configured one.
- A record reads back as it was written, and no other bytes are accepted. Its count changes just when it does.
- Any bars that are shown are the latest report, read since the keeper last found the network lost, turned the radio off or started the modem again. It counts as having had a network once it's told `NET UP` or goes online. A report that follows `+NET DOWN` stands through the search's replies.

## What's only tested
- That the connection does come back, from the right stage, after the waits above and on a slow network, that a silent session is noticed, that audio brings a stalled one back at once, that line errors neither put off nor hurry the network's remedies, that a remedy for other faults takes three in a row, and that repeated crashes get past `RESTART`. A keeper that never sent a code or never got online would keep the laws.
- That a modem gets its time to start, however long the step that started it took.
- That a request gets its `CLOSE` promptly and ends in the right status, that a call forgets the last station's failures, that the remedies still come on time through frequent requests, and that they begin afresh after switching off.
- That the idle limit does switch off a call that can't get through, once its count has carried on, and that a limit of zero or less is refused.
- That a rejection which was lost gets into the record, and that other reports of the signal are shown and kept.
- That `Keeper.new` accepts good settings and its own record, that it and `enter_code` pass on what they're given, that a refused code gets the right reason, and that `status`, `signal`, `tries_left` and `rejected_count` show what the state machine holds.
- That `send_audio` splits audio into blocks, and only sends it while online.

The tests script the modem's side, compare the parser with a plain version that shares none of its code, and run single outages and generated storms against the simulator. No rule relies on a check at run time.

## The simulator
By default it's a quick and quiet modem. `quirks` makes it answer slowly, start early or late, and send noise while it starts. `change_signal` reports any bars, and `break_down` makes it answer `ERROR`, to every command or to some. `hang`, `crash`, `drop_data` and `drop_session` cause other outages, and `world` holds the SIM, the coverage and which stations refuse.

A `Station` is a host and a port. `station()` is the one that the session is with, `station_says(audio, from: station)` is lost unless it's that one, and `heard_by(station)` is what has reached it. An `OPEN` that finishes while a session is open gets `OK`, and leaves the session where it is.

## Speed
The parser has one buffer of 36 bytes, and audio is never copied. bench/main.stet passes an hour of 64 kbit/s audio (31 MB) through `step`. On the development machine that took 3 ms in reads of 256 bytes, and 130 ms a byte at a time.
