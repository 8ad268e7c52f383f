# modem
This package keeps a radio guest's box connected to its station through a cellular modem. It powers the modem up, unlocks the SIM, waits for the network and opens a session. It separates replies, notices and audio on the one serial line. When the connection drops, it finds the stage that was lost and carries on from there.

The modem is invented, and PROTOCOL.md is its data sheet. The package has a simulator of it, so you can try everything here without hardware.

## Keeping a session up
Make a project outside this folder and add the package to it, with this folder's path in place of `DIR`.

```sh
stet new box tool empty
cd box
stet add DIR radio/modem
```

A `Keeper` never waits and touches no device. You pass it the time and the bytes that have arrived, and it says what to do. Put this in src/main.stet, and run `stet run src/main.stet`.

```stet
import radio/modem { Keeper, Settings }
import radio/modem/simulator { Modem }

fn main() {
  var keeper = Keeper.new(Settings { apn: "internet", host: "studio.example", port: 9000 })
  var device = Modem.new()  // This stands in for your UART and two pins.
  var now = Clock.monotonic(), speaker = List<u8>()

  while speaker.is_empty() {
    now += 10ms  // A real box sleeps, and reads its clock.
    device.station_says("You're on the air")

    match keeper.step(now, device.read(now), audio => speaker.extend(audio)) {
      :nothing => {}
      :write(line) => device.write(line.bytes())
      :set_pins(pins) => device.set_pins(pins)
    }
  }

  keeper.send_audio("Good morning", bytes => device.write(bytes))
  Console.print("{keeper.status()}: {speaker.utf8_lossy()}")  // online: You're on the air
}
```

On a real box, your loop has three duties.
1. **Call `step` every few milliseconds,** even if nothing has arrived, and carry out its action before the next step. The closure that plays the audio may wait for the speaker.
2. **Pass each step all that has arrived.** A reply that's left waiting makes the modem look silent.
3. **Call `report_line_error(now)`** when the UART reports an overrun, or a parity or framing error, since lost bytes can't always be seen in the stream.

`status()` prints as a phrase for the guest. It's `:online`, `:standing_by`, `:switched_off`, a step that's under way, or `:down(trouble)`, where `trouble.stage` is what was lost. `send_audio` fails with `Offline` unless it's `:online`. `signal()` gives the bars that the modem has reported since it last lost the network or started, if any.

A session is reopened when no audio has come for 10 seconds. To change that, set `audio_timeout`, and make it `none` if the station may send nothing. The comments in modem.stet describe each call and setting. For a longer story, run `stet run demo/main.stet` in this folder.

## Hanging up, calling and switching off
A new keeper calls the station in its settings. You can make a request at any time, and the latest one stands. `step` carries it out, so keep calling that. From the request on, the old station isn't played, and `send_audio` fails until a new session is online.

- `hang_up(now)` closes the session and stands by, with the data service up.
- `call(now, host, port)` moves to another station. A bad host or port fails with a `BadSetting`, and changes nothing. Calling the station that's already wanted leaves its session alone.
- `switch_off(now)` cuts the power within 5 seconds, whatever the modem does. A later call or hang-up starts it again.

With `idle_limit: 10m` in its settings, a box that has been idle for 10 minutes switches itself off. The count begins at the first step, and afresh at each hang-up or accepted call. There's no limit unless you give one, which has to be more than zero.

| The box | What it does at the limit |
|-|-|
| It has hung up. | It switches off. |
| Its call is online, or has been. | It stays on, since a dropped connection has to come back. **Hang up when the interview is over,** even if the station has ended the session. |
| Its call may just lack coverage. | It stays on, and the count stands still. That covers searching, attaching, opening, a failure of those other than a refusal, a dropped data service and line damage. |
| Its call can't get through for another reason, such as a missing SIM or a station that refuses. | It switches off. |

## Unlock codes
Three wrong codes block a SIM, so the `unlock_code` in the settings is only sent to a SIM that has all three tries left. When the status is `:down(:code_needed)` or `:down(:code_rejected)`, ask a person for the code and pass it to `enter_code(digits)`. That may use the SIM's last try, so show them `tries_left()`. The status can take 5 seconds to change. An entered code that worked isn't kept when the box restarts.

A keeper doesn't send a rejected code again, but the package stores nothing. So save `record()` whenever `rejected_count()` changes, and give those bytes to the next keeper, which keeps them all in its own record. To let your program use a file for that, add this line to the `limits` block in its package.stet.

```text
  may edit rejected-codes
```

Then put this in src/main.stet, and run it twice.

```stet
import io
import radio/modem { Keeper, Settings }
import radio/modem/simulator { Modem, World }

fn start(settings: Settings) -> Keeper {
  record = io.read("rejected-codes") catch io.Error { reason: :missing, .. } {
    return Keeper.new(settings)
  }

  Keeper.new(settings, record)
}

fn main() {
  settings = Settings { apn: "internet", host: "studio.example", port: 9000, unlock_code: "1234" }
  var keeper = start(settings)
  var device = Modem.new(World { sim_code: "7777" })  // So the configured code is wrong.
  var now = Clock.monotonic(), saved_count = keeper.rejected_count()

  while keeper.status() is :starting | :unlocking {
    now += 10ms
    action = keeper.step(now, device.read(now), _ => {})

    // Save the record before carrying out the action.
    if keeper.rejected_count() != saved_count {
      io.save("rejected-codes", keeper.record())
      saved_count = keeper.rejected_count()
    }

    device.apply(action)
  }

  Console.print("{keeper.status()}, and has {device.world.tries_left} tries left")
}
```

The first run sends 1234, and prints "the SIM rejected the unlock code, and has 2 tries left". The second gets a new simulated SIM and sends it no code, so it still has 3.

The record takes 5 bytes, and 8 more for each code, which isn't encrypted. If the bytes aren't a record, even if they're empty, `Keeper.new` fails with `BadSetting.unlock_code`.

## How it recovers
After any setback, the keeper asks about the SIM, the network, the data service and the session, and sets up only what's missing. The first retry is immediate, and later ones wait 1, 2, 4 and up to 30 seconds.

| What's wrong | What the keeper does, gentlest first |
|-|-|
| There's no network. | It waits, and turns the radio off and on every 10 minutes. |
| It can't attach. | It tries three times, and then turns the radio off and on. After that, each step gets at least 5 minutes, in case the network is just slow. |
| The session won't open, or its audio stops. | It tries three times, attaches afresh, tries three more, and then turns the radio off and on. |
| The station refuses or hangs up. | It opens the session again. |
| The line is damaged. | It believes nothing until the modem has marked the start of a frame. |
| The modem is silent or faulty three times in a row, or crashes three times in 5 minutes. | It sends `RESTART`. The next time it pulls the reset pin, and the time after that it cuts the power. |

NOTES.md has the finer rules.

## Limits
### Reading the line
- **A line error has to be reported just where the bytes were lost,** or audio can be taken for a message. Pass `step` the bytes from before it first. If you can't tell where that was, discard all that's waiting, and then report it.
- **Damage that isn't reported can turn audio into a message,** as when just a block's header is lost. It's only caught if it breaks a line or a block's ending.

### Sending audio
- **A long queue gets a healthy modem restarted,** since commands wait behind it. Pace the audio, and queue less than a second of it for the UART.
- **A block that's only partly written gets the modem reset.** Only call `send_audio` when the UART's queue has room for all of it, or keep what didn't fit and write that first.
- **A modem that finishes starting partway through a block can read the audio as a command.** Real audio is very unlikely to spell one.

### What the guest hears
- **After a slow `OPEN`, the guest may hear the station for a minute before being heard.** Show the guest the status, or drop what's played until it's `:online`.
- **A new keeper can play audio that the last one left on the line.** Drop what's played until the new one is online.
- **The keeper's own reset can play noise,** if it cuts a block short. Drop what's played while the status is down with a trouble whose stage is `:modem`.
- **A crash of the modem partway through a block can play up to 1,024 bytes of noise.**

### Poor networks
- **A network may take up to 5 minutes for each of `ATTACH` and `OPEN`.** Any steady delay up to that connects within 30 minutes, and a slower network may never connect. One that never answers has the radio turned off at least every 30 minutes.
- **A session that only trickles is kept,** however little audio gets through. But a line error after a stall hides any audio that follows, so that session is still closed.

### Faulty modems
- **A `+BOOT` that's lost in noise can't be counted,** so a modem that keeps crashing and starts noisily may get no remedy. If it stays off the air, switch off and call again.
- **A crash can leave traces.** A slow and noisy start can get a needless `RESTART`. If `+BOOT` is lost during a search, that search's bars stay.
- **Requests can change when a fault is found.** `CLOSE` may find a hang before the next check would have, and a box that's standing by finds nothing wrong with `OPEN`.

### Codes
- **A record belongs to one SIM,** and could refuse a code that's right for another. When the SIM or its code is changed, discard the record and make a new keeper.
- **A code whose rejection was never read or saved may be sent again.** A person can enter it, and the configured one is sent whenever a new keeper finds all three tries left, as it does once the right code has been entered. Save the record at each change. Even without it, restarts alone never cost a SIM more than one try.
- **A code that's entered just before the idle limit may wait for the next call.** To have it tried now, repeat the call or the hang-up when it's entered.

## What's proved
The first four are the rules of SPEC.md. The laws are in laws/, where their comments give the finer conditions. They hold the code to a model of PROTOCOL.md, and say nothing of what your closures do.

- **Audio is never mistaken for a message,** whatever it spells and however it's split. You have to report each line error just where it happened, and the modem has to finish each frame without a pause of 500 ms.
- **A late reply changes nothing,** once a step has seen its command time out.
- **Poor coverage never gets the modem restarted, reset or power cycled.** The modem has to answer properly, take under 2 seconds over all but `ATTACH` and `OPEN`, and not crash. Line errors get no remedy either, if a clean check follows each one, but a command or a reply that the line loses can count as the modem failing. The idle limit does switch off a box that has hung up, in any coverage.
- **A rejected code isn't sent again** by that keeper, even if the rejection was lost, or by one whose record has it. The SIM's own code is never recorded, and restarts alone never cost it more than one try. There has to be one SIM that nothing else uses, and the modem mustn't misquote it.
- **A rejection is recorded** before the status is "switched off", if it's the modem's answer within 2 seconds and no damage or crash comes first. A code is refused while the SIM is known to be unlocked.
- **Only the wanted station is played.** The keeper plays nothing and isn't online while a session of its own with an earlier station may remain, and `OPEN` names the station that was last called.
- **Remedies come in order.** After the first power-up, the reset pin only follows `RESTART`, and a power cut only follows the reset pin or switching off. A third crash within 5 minutes gets one, counting those whose `+BOOT` is heard while the keeper isn't waiting to retry.
- **Switching off cuts the power** by the first step that's 4 seconds later. The modem stays off until you ask otherwise.
- **The idle limit never comes early,** leaves out a call's waits for coverage, and spares a call that has been online. A box that has hung up begins to switch off at the limit.
- **What works is left alone.** `CLOSE` is only sent for a request, or for a stall whose audio hasn't come back by then. A network that has come back is tried before it's taken down. A call or a hang-up doesn't change the counts or the waits of a lower stage that's being restored.
- **Any bars that are shown are the latest report,** read since the keeper last found the network lost, turned the radio off or started the modem.
- **A keeper never gets stuck.** If a step does nothing, one of the next two does when they come after 30 and 60 seconds of silence, unless the box has switched off.
- **No input makes `step` panic, loop forever or allocate.** Only its count of commands could overflow, after 2^56 of them.

## What's only tested
A keeper that never sent a code or never got online would keep all of those laws. So these are only tested:
- The connection does come back, from the right stage, after the waits above and on a slow network. A silent session is noticed, and kept if its audio returns.
- The modem gets its time to start. A remedy takes three faults, and repeated crashes get past `RESTART`. Line errors and frequent requests neither put off nor hurry the remedies.
- A request gets its `CLOSE` promptly and ends in the right status. A call forgets the last station's failures, and switching off forgets all faults.
- The idle limit does switch off a call that can't get through.
- A rejection that was lost gets into the record, and reports of the signal are shown.
- `Keeper.new` accepts just good settings, and its own record. It and `enter_code` pass on what they're given, a refused code gets the right reason, and `status`, `signal`, `tries_left` and `rejected_count` show what the keeper knows.
- `send_audio` splits audio into blocks, and only sends it while online.
- The laws' model matches PROTOCOL.md.

test/readme.sh runs this page's examples. The other tests script the modem's side, compare the parser with a plain version, and run outages and generated storms against the simulator. No rule relies on a check at run time.

## The simulator
By default it's a quick and quiet modem. Its `quirks` make it slow or noisy, and its `world` holds the SIM, the coverage and the stations that refuse. `hang`, `crash`, `break_down`, `drop_data` and `drop_session` cause outages, and simulator.stet describes the rest.

**It panics if it finishes starting partway through a command.** A test that paces the line should still pass each command to `write` whole.

## Speed
The parser has one buffer of 36 bytes, and audio is never copied. bench/main.stet passes an hour of 64 kbit/s audio (31 MB) through `step`. A release build, from `stet release bench/main.stet`, took about 9 ms in reads of 256 bytes and 300 ms a byte at a time, on a shared x86-64 machine. `stet run` doesn't optimize, and is several times slower.
