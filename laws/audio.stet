// Rule 1: audio is never mistaken for a modem message.

part of proved

// The closure is passed each byte of a call's audio once, in order, and nothing else, whatever the
// status is.
pub fn a_step_plays_all_its_audio(
  edit keeper: Keeper,
  now: MonotonicTime,
  received: [u8],
) -> List<u8> {
  spec items = (old keeper).reading(now, received).items

  claim result == audible(old keeper.session, items, now)
  claim if (old keeper).session.is_on_call() { result == framing.audio_in(items) }

  proof if keeper.session.is_on_call() {
    listening.a_call_hears_everything(keeper.session, items, now)
  }

  var played = List<u8>()
  _ = keeper.step(now, received, audio => {
    invariant keeper.played == (old keeper).played + played

    played.extend(audio)
  })

  played
}

// What a modem sends. A message comes with its line, which has no CR LF yet.
pub spec type Frame = message([u8], Message) | block([u8]) | padding

spec fn is_valid(frame: Frame) -> Bool {
  match frame {
    :message(line, message) => line.size <= 35 and wording.is_message(line, message)
    :block(audio) => 1 <= audio.size <= 1024
    :padding => true
  }
}

spec fn bytes_of(frame: Frame) -> [u8] {
  match frame {
    :message(line, _) => line + "\r\n"
    :block(audio) => "+AUDIO " + decimal(audio.size) + "\r\n" + audio + "\r\n"
    :padding => repeated_byte(0x16, 1025)
  }
}

spec fn items_of(frame: Frame) -> [Item] {
  match frame {
    :message(_, message) => [:message(message)]
    :block(audio) => framing.as_audio(audio)
    :padding => []
  }
}

spec fn stream_of(frames: [Frame]) -> [u8] { frames.flat_map(bytes_of) }

spec fn contents_of(frames: [Frame]) -> [Item] { frames.flat_map(items_of) }

// The time of each step, and the bytes that it's given.
pub type Reads = [(MonotonicTime, List<u8>)]

spec fn joined(reads: Reads) -> [u8] { reads.flat_map(read => read.1) }

// A keeper that was on a call still is, and has played just the items' audio, unless the idle limit
// has ended a call that had never been online.
spec fn plays_all(before: Keeper, items: [Item], after: Keeper) -> Bool {
  has_idled = after.session.request is :switch_off(_)
    and before.idle_timer.limit is not none
    and not before.session.has_been_online

  if before.session.is_on_call() and not has_idled {
    after.session.is_on_call() and after.played == before.played + framing.audio_in(items)
  }
}

// Steps through the reads, and returns all that the session was told of, or none if a frame paused.
fn listen(edit keeper: Keeper, reads: Reads) -> ProofOnly<[Item]?> {
  spec start = (old keeper).parser.position()

  claim if result is some(items) {
    items == framing.read(start, joined(reads)).items and plays_all(old keeper, items, keeper)
  }

  spec var items: [Item] = []
  spec var has_paused = false
  for at, (now, received) in reads {
    invariant keeper.idle_timer.limit == (old keeper).idle_timer.limit
    invariant if has_got_through((old keeper).session) { has_got_through(keeper.session) }
    invariant if not has_paused {
      framing.read(start, joined(reads[..at]))
          == Reading { position: keeper.parser.position(), items }
        and plays_all(old keeper, items, keeper)
    }

    spec has_paused = has_paused or keeper.has_paused(now, received)
    spec items = items + keeper.reading(now, received).items
    proof framing.read_in_two(start, joined(reads[..at]), received)
    proof news_keeps_the_request(keeper.session, keeper.reading(now, received).items, now)
    proof an_order_keeps_the_request(keeper.informed(now, keeper.reading(now, received).items), now)
    proof if keeper.session.is_on_call() {
      listening.a_call_hears_everything(keeper.session, keeper.reading(now, received).items, now)
    }

    _ = keeper.step(now, received, _ => {})
  }

  proof_only(if has_paused { none } else { some(items) })
}

// The session is told of just the messages that the modem sent, and a call plays just its audio,
// whatever that spells and however the reads split it. A keeper that has left its station hears
// just the same messages.
//
// This assumes that no request comes partway, that no frame pauses for 500 ms, and that the line
// does no damage. It doesn't cover the audio that's sent, or a block that a restart of the modem
// cuts short.
pub fn audio_is_never_taken_for_a_message(
  edit keeper: Keeper,
  frames: ProofOnly<[Frame]>,
  reads: Reads,
) -> ProofOnly<[Item]?> {
  proved require keeper.parser.position() == framing.between_frames()
  proved require frames.all(is_valid) and joined(reads) == stream_of(frames)

  claim if result is some(items) {
    items == contents_of(frames) and plays_all(old keeper, items, keeper)
  }

  proof read_frames(frames)
  listen(edit keeper, reads)
}

proof fn read_frames(frames: [Frame]) {
  require frames.all(is_valid)

  claim framing.read(framing.between_frames(), stream_of(frames))
    == Reading { position: framing.between_frames(), items: contents_of(frames) }

  if frames.last() is some(last) {
    earlier = frames[..frames.size - 1]
    read_frames(earlier)
    read_frame(last)
    framing.read_in_two(framing.between_frames(), stream_of(earlier), bytes_of(last))
  }
}

proof fn read_frame(frame: Frame) {
  require is_valid(frame)

  claim framing.read(framing.between_frames(), bytes_of(frame))
    == Reading { position: framing.between_frames(), items: items_of(frame) }

  if frame is :message(line, message) { read_message(line, message) }
  if frame is :block(audio) { read_block(audio) }
  if frame is :padding { skip_padding(1025) }
}

proof fn read_message(line: [u8], message: Message) {
  require is_valid(:message(line, message))

  claim framing.read(framing.between_frames(), line + "\r\n")
    == Reading { position: framing.between_frames(), items: [:message(message)] }

  has_one_line(line, message)
  framing.read_in_line([], line + "\r")
  prove (line + "\r").strip_suffix("\r") == some(line)
  prove messages.parse_block_header(line) is none
}

proof fn has_one_line(line: [u8], message: Message) {
  require wording.is_message(line, message)

  claim line.size > 0 and line[0] != 0x16 and not line.has('\n')
}

proof fn read_block(audio: [u8]) {
  require is_valid(:block(audio))

  claim framing.read(framing.between_frames(), bytes_of(:block(audio)))
    == Reading { position: framing.between_frames(), items: framing.as_audio(audio) }

  start = framing.between_frames()
  header = "+AUDIO " + decimal(audio.size)
  number_reads_back(audio.size, 0)
  prove header[7..] == decimal(audio.size)
  prove wording.is_header(header, audio.size)
  prove messages.parse_block_header(header) == audio.size
  prove (header + "\r").strip_suffix("\r") == some(header)
  framing.read_in_line([], header + "\r")
  prove framing.read(start, header + "\r\n") == Reading { position: :block(audio.size) }
  framing.read_in_block(audio.size, audio)
  framing.read_in_two(start, header + "\r\n", audio)
  framing.read_in_line([], "\r")
  framing.read_in_two(start, header + "\r\n" + audio, "\r\n")
}

proof fn skip_padding(size: Int) {
  claim framing.read(framing.between_frames(), repeated_byte(0x16, size))
    == Reading { position: framing.between_frames() }

  if size > 0 { skip_padding(size - 1) }
}

// After a header, exactly the counted bytes are audio, whatever they are and however they're split.
// `read_sizes` gives the size of each read, and a read may run on past the block.
//
// The laws above go by driver/framing.stet, and would let a read's audio be played a byte at a
// time. This one adds that it comes in a single run, and doesn't depend on that model.
pub fn a_block_is_all_audio(edit parser: Parser, stream: [u8], read_sizes: [Size]) -> Bool {
  claim result

  :block(block_size) = parser.place else return true
  var played = 0
  for read_size in read_sizes {
    invariant parser.place is :block(left) and played + left == block_size

    input = stream[played..].first_items(read_size)
    if input.is_empty() { continue }
    (size, event) = parser.next(input)
    if event is not :audio or size != min(input.size, block_size - played) { return false }
    played += size
    if played == block_size { return parser.place is :block_end }
  }

  true
}
