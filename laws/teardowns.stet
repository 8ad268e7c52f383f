// Part of rule 6, of the state machine: a stage that works isn't taken down untried.

part of proved

// Once the network has come back, or a session has been open, the radio isn't turned off and the
// data service isn't dropped until a step has been tried, the audio has stopped or the network has
// been lost again.
pub fn a_working_stage_gets_a_try(code: Code?, audio_timeout: Duration?, history: History) -> Bool {
  claim result

  var session = Session.new(code, audio_timeout), is_owed_a_try = false
  for (now, event) in history {
    invariant is_ladder_sound(session, is_owed_a_try)

    proof {
      if event is :advance { an_order_keeps_the_ladder_sound(session, is_owed_a_try, now) }
      if event is :reply(tag, reply) {
        a_reply_keeps_the_ladder_sound(session, is_owed_a_try, tag, reply, now)
      }
    }

    had_network = session.has_network
    was_online = session.status is :online
    order = apply(edit session, now, event)
    if was_online and session.status is :down(:stalled) { is_owed_a_try = false }
    if is_owed_a_try and order is some(:send(_, :radio_off | :detach)) { return false }

    if not session.has_network or order is some(:send(_, :attach | :open)) {
      is_owed_a_try = false
    } else if not had_network or session.status is :online {
      is_owed_a_try = true
    }

    prove is_ladder_sound(session, is_owed_a_try) by { cases event }
  }

  true
}

// While a try is owed, nothing that's under way could call for a teardown, even if it fails.
spec fn is_ladder_sound(session: Session, is_owed_a_try: Bool) -> Bool {
  network = session.network
  awaited = session.exchange.awaited?.command
  in_hand = command_in_hand(session)

  session.is_consistent()
    and session.task is not :send(:close | :detach | :radio_off)
    and (network.teardown is none or in_hand is none | some(:sync | :close | :detach | :radio_off))
    and (if in_hand is some(:ask_session | :open) { network.data.failures == 0 })
    and (if awaited is some(:attach | :open) and network.current_try is some(current) {
      current.command == awaited
    })
    and (if session.status is :online { is_owed_a_try })
    and (if is_owed_a_try {
      session.has_network
        and network.teardown is none | some(:stall | :unconfirmed_close)
        and network.data.failures + Int(awaited is some(:attach)) < 3
        and network.session.failures + Int(awaited is some(:open)) < 3
        and (if in_hand is some(:radio_on) { network.search_ends is none })
    })
}

proof fn a_reply_keeps_the_ladder_sound(
  session: Session,
  is_owed_a_try: Bool,
  tag: Tag,
  reply: Reply,
  now: MonotonicTime,
) {
  require is_ladder_sound(session, is_owed_a_try)

  spec next = told_one(session, :message(:reply(tag, reply)), now)

  claim is_ladder_sound(
    next,
    next.has_network and (is_owed_a_try or not session.has_network or next.status is :online),
  ) by {
    cases reply
  }
}

proof fn an_order_keeps_the_ladder_sound(
  session: Session,
  is_owed_a_try: Bool,
  now: MonotonicTime,
) {
  require is_ladder_sound(session, is_owed_a_try)

  claim if advanced(session, now) returns (next, order) {
    is_ladder_sound(
      next,
      is_owed_a_try
        and next.has_network
        and order is not some(:send(_, :attach | :open))
        and not (session.status is :online and next.status is :down(:stalled)),
    )
  }
}
