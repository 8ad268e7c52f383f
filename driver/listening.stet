// What a keeper's session has to be told of the bytes and the requests that arrive, for claims to
// hold the keeper to. None of this is built.

import ./framing { Item }
import ./session { Order, Request, Session }
import ./wording

// The session once it has been told of each item in turn.
pub spec fn told(session: Session, items: [Item], now: MonotonicTime) -> Session {
  last = items.last() else return session
  told_one(told(session, items[..items.size - 1], now), last, now)
}

pub spec fn told_one(session: Session, item: Item, now: MonotonicTime) -> Session {
  var next = session
  match item {
    :audio(_) => next.heard_audio(now)
    :message(:reply(tag, reply)) => next.receive_reply(tag, reply, now)
    :message(:notice(notice)) => next.receive_notice(notice, now)
    :damage => next.line_damaged(now)
  }

  next
}

// The session once it has been told of a request.
pub spec fn asked(session: Session, request: Request, now: MonotonicTime) -> Session {
  var next = session
  match request {
    :call => next.call(now)
    :hang_up => next.hang_up(now)
    :switch_off(_) => next.switch_off(now)
  }

  next
}

// The audio that may be played, which is what comes while the session is on a call.
pub spec fn audible(session: Session, items: [Item], now: MonotonicTime) -> [u8] {
  last = items.last() else return []
  earlier = items[..items.size - 1]
  is_on_call = told(session, earlier, now).is_on_call()
  audible(session, earlier, now) + if is_on_call and last is :audio(byte) { [byte] } else { [] }
}

// The session once it has been advanced, and the order that it gave.
pub fn advanced(take session: Session, now: MonotonicTime) -> (Session, Order?) {
  order = session.advance(now)
  (session, order)
}

pub proof fn told_in_two(session: Session, first: [Item], second: [Item], now: MonotonicTime) {
  claim identical(told(session, first + second, now), told(told(session, first, now), second, now))
  claim audible(session, first + second, now)
    == audible(session, first, now) + audible(told(session, first, now), second, now)

  if second.size > 0 { told_in_two(session, first, second[..second.size - 1], now) }
}

// A run of audio is the same news as its first byte.
pub proof fn told_audio(session: Session, audio: [u8], now: MonotonicTime) {
  require audio.size > 0

  claim identical(told(session, framing.as_audio(audio), now), told_one(session, :audio(0), now))
  claim audible(session, framing.as_audio(audio), now)
    == if session.is_on_call() { audio } else { [] }

  if audio.size > 1 { told_audio(session, audio[..audio.size - 1], now) }
}

// Only a request ends a call, so until then all of the audio is played.
pub proof fn a_call_hears_everything(session: Session, items: [Item], now: MonotonicTime) {
  require session.is_on_call()

  claim told(session, items, now).is_on_call()
  claim audible(session, items, now) == framing.audio_in(items)

  if items.size > 0 {
    a_call_hears_everything(session, items[..items.size - 1], now)
  }
}
