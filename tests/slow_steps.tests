// A program whose steps take a long time, as when it waits for its speaker.

import modem { Keeper }
import ../simulator { Modem, Restart }
import ./rig { Rig, Tenths, on_air, tick }

// The station sends 64 kbit/s.
const block_size = 320
const block_time = 40ms

// A box on a line of 115,200 baud, with a speaker that holds 200 ms of audio.
data PacedBox {
  keeper: Keeper,
  modem: Modem,
  // Once a minute, the network holds the audio back for this long.
  fade: Duration,
  now: MonotonicTime,
  millisecond: Int = 0,
  blocks_held: Int = 0,
  on_line: List<u8> = [],
  arrived: List<u8> = [],
  speaker_ends: MonotonicTime = MonotonicTime.distant_past(),
}

fn PacedBox.wait_until(edit self, time: MonotonicTime) {
  while @now < time {
    @now += 1ms
    @millisecond += 1
    elapsed = @millisecond * 1ms
    if elapsed % block_time == 0s { @blocks_held += 1 }

    // Replies only wait for the block that's on its way.
    is_fading = 30s <= elapsed % 1m < 30s + @fade
    if @blocks_held > 0 and not is_fading and @on_line.size < 12 {
      @modem.station_says([u8(0); block_size])
      @blocks_held -= 1
    }

    @on_line.extend(@modem.read(@now))
    size = min(11 + @millisecond % 2, @on_line.size)
    @arrived.extend(@on_line[..size])
    @on_line.remove_range(0, size)
  }
}

// Returns how long the step took.
fn PacedBox.step(edit self) -> Duration {
  start = @now
  action = @keeper.step(start, replace(edit @arrived, []), audio => {
    @speaker_ends = max(@speaker_ends, start) + block_time * audio.size / block_size
  })

  @wait_until(@speaker_ends - 200ms)
  @modem.apply(action)
  @now - start
}

test "fades don't make the modem look silent to a program that waits for its speaker" {
  rig = on_air()
  var box = PacedBox { now: rig.now, keeper: rig.keeper, modem: rig.modem, fade: each(3s, 5s) }
  var longest_step = 0s
  while box.millisecond * 1ms < 10m {
    longest_step = max(longest_step, box.step())
    box.wait_until(box.now + 5ms)
    expect box.keeper.status() == :online
  }

  expect longest_step > 2s and box.modem.restarts == []
}

test "a hung modem gets each remedy on time" {
  var rig = on_air()
  rig.modem.hang(until: :power)
  start = rig.now

  // The session was last asked about 600 ms ago. Each remedy then takes three timeouts and the two
  // waits between them, and is followed by 4 seconds for the modem to start.
  (first_question, timeouts, reset_pulse) = (5s - 600ms, 3 * 2s, 200ms)
  restart = first_question + timeouts + (0s + 1s)
  reset = restart + 4s + timeouts + (2s + 4s)
  power_cut = reset + reset_pulse + 4s + timeouts + (8s + 16s)

  // Each of the nine timeouts begins a step late, which the 100 ms allow for.
  for at, expected in [restart, reset, power_cut] {
    _ = rig.time_until(box => box.modem.restarts.size > at, gap: 10ms)
    expect expected <= rig.now - start <= expected + 100ms
  }

  rig.reach(:online, 15s)
  expect rig.modem.restarts == Restart.all
}

// How many tenths of a second each step takes. The list repeats.
type Slowness = Int where 0 <= it <= 80
type Pace = List<Slowness> where 1 <= it.size <= 6

// The action is carried out once the step has taken this long. Returns whether it was a command
// that the modem missed.
fn slow_tick(edit rig: Rig, takes: Duration) -> Bool {
  rig.now += 5ms
  rig.modem.station_says("Hello")
  action = rig.keeper.step(rig.now, concat([rig.in_transit, rig.modem.read(rig.now)]), _ => {})
  rig.now += takes
  rig.in_transit = rig.modem.read(rig.now)
  before = rig.modem.commands.size
  rig.modem.apply(action)
  action is :write(_) and rig.modem.commands.size == before
}

test "however long steps take, a modem is given time to start and to answer" (
  pace: Pace,
  reply_delay: Tenths,
  boot_time: Tenths,
  hangs_until: Restart?,
) {
  var rig = Rig.new()
  rig.modem.quirks.reply_delay = reply_delay * 100ms
  rig.modem.quirks.boot_time = 1s + boot_time * 200ms
  needed = if hangs_until is some(cure) { Int(cure) + 1 } else { 0 }
  if hangs_until is some(cure) { rig.modem.hang(until: cure) }

  var steps = 0
  start = rig.now
  while rig.now - start < 10m {
    (before, is_healthy) = (rig.keeper.status(), rig.modem.restarts.size >= needed)
    expect not slow_tick(edit rig, takes: tick - 5ms + pace[steps % pace.size] * 100ms)
    if is_healthy and rig.keeper.status() is :down(trouble) and trouble.stage is :modem {
      expect rig.keeper.status() == before
    }

    steps += 1
  }

  expect rig.keeper.status() == :online and rig.modem.restarts == Restart.all[..needed]
}
