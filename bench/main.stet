// Times the keeper on an hour of 64 kbit/s audio, in blocks of 20 ms, for several sizes of read.

import modem { Keeper, Settings }
import random
import ../simulator { Modem }

const block_size = 160
const blocks_per_hour = 180_000

fn an_hour_of_audio() -> List<u8> {
  var rng = random.new(1), stream = List<u8>()
  for block in 0..blocks_per_hour {
    stream.extend(concat(["+AUDIO {block_size}\r\n", rng.bytes(block_size), "\r\n"]))
    if block % 50 == 0 { stream.extend("+SIGNAL 3\r\n") }
  }

  stream
}

fn main() {
  var keeper = Keeper.new(Settings { apn: "internet", host: "studio.example", port: 9000 })
  var device = Modem.new(), now = Clock.monotonic()
  while keeper.status() is not :online {
    now += 20ms
    device.apply(keeper.step(now, device.read(now), _ => {}))
  }

  stream = an_hour_of_audio()
  for read_size in [1, 16, 256, 4096] {
    var played = 0
    start = Clock.monotonic()
    for chunk in stream.chunks(read_size) {
      _ = keeper.step(now, chunk, audio => played += audio.size)
    }

    taken = Clock.monotonic() - start
    if played != blocks_per_hour * block_size { panic("all of the audio is played") }
    Console.print("{stream.size.with_commas()} bytes in reads of {read_size}: {taken}")
  }
}
