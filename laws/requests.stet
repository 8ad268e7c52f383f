// Rules 11, 12 and 13, of the state machine: what calls, hang-ups and switching off may do.

part of proved

// Whose sessions the modem may have or be opening, or whose audio may still be on the line. This
// goes by PROTOCOL.md and what has passed in each direction, and not by what the keeper believes.
spec data Stations {
  is_one_wanted: Bool = true,
  may_have_latest: Bool = false,
  may_have_earlier: Bool = false,
  // Whether the power has been cut since there could last have been a session.
  was_cut: Bool = false,
  // The modem's OK to this tag comes after the last audio of every session so far.
  final_tag: Tag? = none,
}

spec fn Stations.after(self, event: Event, order: Order?, is_online: Bool) -> Stations {
  if event is :call | :hang_up | :switch_off {
    return Stations {
      ..self,
      is_one_wanted: event is :call,
      may_have_latest: false,
      may_have_earlier: @may_have_earlier or @may_have_latest,
    }
  }

  if is_online or order is some(:send(_, :open)) {
    return Stations { ..self, may_have_latest: true, was_cut: false, final_tag: none }
  }

  if event is :reply(tag, :ok) and @final_tag == tag {
    return Stations { ..self, may_have_latest: false, may_have_earlier: false }
  }

  match order {
    some(:set_pins(pins)) if not pins.power => Stations { ..self, was_cut: true }
    some(:send(tag, command)) if command is :close or @was_cut => Stations {
      ..self,
      final_tag: tag,
    }
    else => self
  }
}

// Audio is only played, the status is only online and OPEN is only sent while a station is wanted
// and nothing can be left of an earlier one. While the status is online, audio is played.
//
// Being rid of a station takes the modem's OK to a CLOSE that followed its last OPEN, or to a
// command that followed a power cut. This covers one keeper's stations, and not audio that an
// earlier keeper left on the line.
pub fn only_the_wanted_station_is_on_the_line(
  code: Code?,
  audio_timeout: Duration?,
  history: History,
) -> ProofOnly<Bool> {
  claim result

  var session = Session.new(code, audio_timeout)
  spec var stations = Stations {}
  spec var has_held = true
  for (now, event) in history {
    // The session's link errs on the safe side of what the modem may have.
    invariant has_held and knows_of(session, stations)

    proof an_event_keeps_track_of_stations(session, stations, event, now)
    order = apply(edit session, now, event)
    spec stations = stations.after(event, order, session.status is :online)
    spec has_held = is_private(session, order, stations)
  }

  proof_only(has_held)
}

spec fn is_private(session: Session, order: Order?, stations: Stations) -> Bool {
  (if session.status is :online or order is some(:send(_, :open)) { session.is_on_call() })
    and (if session.is_on_call() { stations.is_one_wanted and not stations.may_have_earlier })
}

spec fn knows_of(session: Session, stations: Stations) -> Bool {
  awaited = session.exchange.awaited?.command

  session.is_consistent()
    and stations.is_one_wanted == (session.request is :call)
    and (if awaited == :close or (awaited is not none and session.link is :cut_off) {
      stations.final_tag == session.exchange.last_tag
    })
    and match session.link {
      :closed => not stations.may_have_earlier and not stations.may_have_latest
      :in_use => not stations.may_have_earlier and stations.is_one_wanted
      :left => true
      :cut_off => stations.was_cut
    }
}

proof fn an_event_keeps_track_of_stations(
  session: Session,
  stations: Stations,
  event: Event,
  now: MonotonicTime,
) {
  require knows_of(session, stations)

  spec holds = if applied(session, now, event) returns (next, order) {
    later = stations.after(event, order, next.status is :online)
    knows_of(next, later) and is_private(next, order, later)
  }

  claim holds

  if event is :reply(_, reply) {
    prove holds by { cases reply }
  } else {
    prove holds by { cases event }
  }
}

// When the program asked to switch off, if that request stands, and when the power was cut for
// one, if it's still off.
spec data Switch { asked_at: MonotonicTime? = none, cut_at: MonotonicTime? = none }

spec fn Switch.after(self, now: MonotonicTime, event: Event, order: Order?) -> Switch {
  if event is :call | :hang_up { return Switch { ..self, asked_at: none } }
  if event is :switch_off { return Switch { ..self, asked_at: @asked_at else now } }
  some(:set_pins(pins)) = order else return self
  Switch { ..self, cut_at: if @asked_at is not none and not pins.power { now } else { none } }
}

spec fn Switch.allows(self, now: MonotonicTime, event: Event, order: Order?) -> Bool {
  if @cut_at is some(cut_at) {
    is_due = event is :advance and @asked_at is none and now >= cut_at + 1s
    return order
      == if is_due { some(Order.set_pins(Pins { power: true, reset: false })) } else { none }
  }

  asked_at = @asked_at else return true
  if order == :set_pins(Pins { power: false, reset: false }) { return true }
  order is none | some(:send(_, :sync | :close)) and (event is not :advance or now - asked_at < 4s)
}

// After a request to switch off, only SYNC and CLOSE come before the power is cut, which is by the
// first step that's 4 seconds later. Nothing is then done, shown or played until the program has
// asked otherwise and a second has passed, when the next step puts the power back.
pub fn a_switched_off_modem_stays_off(
  code: Code?,
  audio_timeout: Duration?,
  history: History,
) -> ProofOnly<Bool> {
  claim result

  var session = Session.new(code, audio_timeout)
  spec var switch = Switch {}
  spec var has_held = true
  for (now, event) in history {
    // The session holds both of the switch's times.
    invariant has_held and follows(session, switch)

    proof an_event_follows_the_switch(session, switch, event, now)
    order = apply(edit session, now, event)
    spec has_held =
      switch.allows(now, event, order) and shows(session, switch.after(now, event, order))
    spec switch = switch.after(now, event, order)
  }

  proof_only(has_held)
}

spec fn shows(session: Session, switch: Switch) -> Bool {
  is_off = switch.cut_at is not none
  (session.status is :switched_off) == is_off
    and if is_off { session.signal is none and not session.is_on_call() }
}

spec fn follows(session: Session, switch: Switch) -> Bool {
  session.is_consistent()
    and shows(session, switch)
    and switch.asked_at
      == (if session.request is :switch_off(asked_at) { some(asked_at) } else { none })
    and (if switch.cut_at is some(cut_at) { session.due.time() == cut_at + 1s })
}

proof fn an_event_follows_the_switch(
  session: Session,
  switch: Switch,
  event: Event,
  now: MonotonicTime,
) {
  require follows(session, switch)

  spec holds = if applied(session, now, event) returns (next, order) {
    switch.allows(now, event, order) and follows(next, switch.after(now, event, order))
  }

  claim holds
}

// While the keeper is at work on a stage below the session, a call or a hang-up changes none of
// that stage's counts or deadlines, nor the task or when it's due. That's while the status names
// such a stage, and the keeper hasn't got to LINK? or OPEN.
pub fn a_request_leaves_the_lower_stages_alone(
  edit session: Session,
  is_call: Bool,
  now: MonotonicTime,
) {
  proved require is_below_session(session)

  spec before = old session

  claim identical(session.modem, before.modem) and identical(session.exchange, before.exchange)
  claim session.task == before.task and session.due == before.due
  claim session.network.search_ends == before.network.search_ends
  claim session.network.data.failures == before.network.data.failures
  claim if before.network.current_try?.command == :attach {
    session.network.current_try == before.network.current_try
  }

  if is_call { session.call(now) } else { session.hang_up(now) }
}

spec fn is_below_session(session: Session) -> Bool {
  command_in_hand(session) is not some(:ask_session | :open) and match session.status {
    :starting | :unlocking | :attaching => true
    :down(trouble) => trouble is not :open_failed | :refused | :dropped | :stalled
    else => false
  }
}
