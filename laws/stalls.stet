// Rule 10, of the state machine: a session whose audio has come back isn't closed.

part of proved

// What has become of the last stall.
type Stall = silent | close_sent | over

// CLOSE is only sent for a request, for a stall with no audio since, or to repeat one that wasn't
// confirmed. And only audio in time, a confirmed CLOSE or a request ends a stall.
pub fn only_a_silent_session_is_closed(
  code: Code?,
  audio_timeout: Duration?,
  history: History,
) -> Bool {
  claim result

  var session = Session.new(code, audio_timeout), stall = Stall.over, has_left = false
  for (now, event) in history {
    invariant session.is_consistent() and is_acting_on(session, stall)
    invariant has_left or not could_leave(session)

    proof {
      if event is :advance { an_order_acts_on_the_stall(session, stall, now) }
      if event is :reply(tag, reply) { a_reply_acts_on_the_stall(session, stall, tag, reply, now) }
    }

    if event is :call | :hang_up | :switch_off { (stall, has_left) = (:over, true) }
    if event is :audio and stall is :silent { stall = :over }
    if answer_in(session, event) == :ok and session.exchange.awaited?.command == :close {
      (stall, has_left) = (:over, false)
    }

    was_online = session.status is :online
    order = apply(edit session, now, event)
    if session.status is :online and stall is not :over { return false }
    if was_online and session.status is :down(:stalled) { stall = :silent }
    if order is some(:send(_, :close)) {
      if stall is :over and not has_left { return false }
      if stall is :silent { stall = :close_sent }
    }

    prove is_acting_on(session, stall)
  }

  true
}

// Whether a session has been left, or one that's found open would be.
spec fn could_leave(session: Session) -> Bool {
  session.link is :left or (command_in_hand(session) == :ask_session and not session.is_on_call())
}

spec fn is_acting_on(session: Session, stall: Stall) -> Bool {
  teardown = session.network.teardown
  awaited = session.exchange.awaited?.command

  session.task is not :send(:close)
    and (stall is :over or (session.task is not :send(_) and session.status is not :online))
    and (stall is :over or (session.request is :call and session.link is :in_use))
    and match stall {
      :silent => teardown == :stall and awaited is none | some(:sync)
      :close_sent => teardown == :unconfirmed_close and awaited is none | some(:sync | :close)
      :over => teardown is not some(:stall | :unconfirmed_close)
        and (awaited != :close or session.link is :left)
    }
}

proof fn a_reply_acts_on_the_stall(
  session: Session,
  stall: Stall,
  tag: Tag,
  reply: Reply,
  now: MonotonicTime,
) {
  require session.is_consistent(), is_acting_on(session, stall)

  spec next = told_one(session, :message(:reply(tag, reply)), now)
  spec is_closed =
    answer_in(session, :reply(tag, reply)) == :ok and session.exchange.awaited?.command == :close

  claim is_acting_on(next, if is_closed { :over } else { stall })

  if stall is :over {
    prove next.network.teardown is not some(:stall | :unconfirmed_close) by { cases reply }
    prove next.task is not :send(:close) by { cases reply }
    prove next.exchange.awaited is none
        or (next.link == session.link and next.exchange.awaited == session.exchange.awaited) by {
      cases reply
    }
  } else {
    prove is_acting_on(next, if is_closed { :over } else { stall }) by { cases reply }
  }
}

proof fn an_order_acts_on_the_stall(session: Session, stall: Stall, now: MonotonicTime) {
  require session.is_consistent(), is_acting_on(session, stall)

  claim if advanced(session, now) returns (next, order) {
    found = if session.status is :online and next.status is :down(:stalled) {
      Stall.silent
    } else {
      stall
    }

    is_closing = order is some(:send(_, :close))
    is_acting_on(next, if is_closing and found is :silent { :close_sent } else { found })
      and (if could_leave(next) or (is_closing and found is :over) { could_leave(session) })
  }
}
