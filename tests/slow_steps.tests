// A program whose steps take a long time, as when it waits for its speaker.

import modem { Keeper }
import ../simulator { Modem, Restart }
import ./rig { on_air }

// The station sends 64 kbit/s.
const block_size = 320
const block_time = 40ms

// A box on a line of 115,200 baud, with a speaker that holds 200 ms of audio.
data PacedBox {
  keeper: Keeper,
  modem: Modem,
  // Once a minute, the network holds the audio back for this long.
  fade: Duration,
  now: MonotonicTime,
  millisecond: Int = 0,
  blocks_held: Int = 0,
  on_line: List<u8> = [],
  arrived: List<u8> = [],
  speaker_ends: MonotonicTime = MonotonicTime.distant_past(),
}

fn PacedBox.wait_until(edit self, time: MonotonicTime) {
  while @now < time {
    @now += 1ms
    @millisecond += 1
    elapsed = @millisecond * 1ms
    if elapsed % block_time == 0s { @blocks_held += 1 }

    // Replies only wait for the block that's on its way.
    is_fading = 30s <= elapsed % 1m < 30s + @fade
    if @blocks_held > 0 and not is_fading and @on_line.size < 12 {
      @modem.station_says([u8(0); block_size])
      @blocks_held -= 1
    }

    @on_line.extend(@modem.read(@now))
    size = min(11 + @millisecond % 2, @on_line.size)
    @arrived.extend(@on_line[..size])
    @on_line.remove_range(0, size)
  }
}

// Returns how long the step took.
fn PacedBox.step(edit self) -> Duration {
  start = @now
  action = @keeper.step(start, replace(edit @arrived, []), audio => {
    @speaker_ends = max(@speaker_ends, start) + block_time * audio.size / block_size
  })

  @wait_until(@speaker_ends - 200ms)
  @modem.apply(action)
  @now - start
}

test "fades don't make the modem look silent to a program that waits for its speaker" {
  rig = on_air()
  var box = PacedBox { now: rig.now, keeper: rig.keeper, modem: rig.modem, fade: each(3s, 5s) }
  var longest_step = 0s
  while box.millisecond * 1ms < 10m {
    longest_step = max(longest_step, box.step())
    box.wait_until(box.now + 5ms)
    expect box.keeper.status() == :online
  }

  expect longest_step > 2s and box.modem.restarts == []
}

test "a hung modem gets each remedy on time" {
  var rig = on_air()
  rig.modem.hang(until: :power)
  start = rig.now
  for at, expected in [11.4s, 27.4s, 61.6s] {
    while rig.modem.restarts.size == at { rig.tick(after: 10ms) }
    expect expected <= rig.now - start <= expected + 100ms
  }

  rig.reach(:online, 15s)
  expect rig.modem.restarts == Restart.all
}
