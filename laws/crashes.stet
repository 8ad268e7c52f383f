// Part of rule 6, of the state machine: a modem that keeps restarting by itself gets a remedy.

part of proved

// The last two unexpected starts since a remedy or switching off, and when a third came, if its
// remedy is still owed.
spec data Crashes {
  earlier: MonotonicTime? = none,
  latest: MonotonicTime? = none,
  owed_from: MonotonicTime? = none,
}

// A start does no harm while the keeper is only waiting to retry.
spec fn is_crash(session: Session, event: Event) -> Bool {
  event is :notice(:booted)
    and (session.task is :send(_) | :await_reply
      or (session.task is :check and session.status is :hanging_up))
}

spec fn Crashes.has_two_near(self, now: MonotonicTime) -> Bool {
  @earlier is some(earlier) and now - earlier <= 5m
}

spec fn Crashes.after(
  self,
  session: Session,
  now: MonotonicTime,
  event: Event,
  order: Order?,
) -> Crashes {
  if stops_the_modem(order) { return Crashes {} }
  if not is_crash(session, event) { return self }
  Crashes { earlier: @latest, latest: now, owed_from: if @has_two_near(now) { now } else { none } }
}

fn stops_the_modem(order: Order?) -> Bool {
  order is some(:send(_, :restart))
    or (order is some(:set_pins(pins)) and (pins.reset or not pins.power))
}

spec fn Crashes.allows(
  self,
  session: Session,
  now: MonotonicTime,
  event: Event,
  next: Session,
  order: Order?,
) -> Bool {
  (if event is :advance and @owed_from is some(from) and now >= from { stops_the_modem(order) })
    and if is_crash(session, event) and not @has_two_near(now) and session.modem.faults < 2 {
      next.task is :check
    }
}

// After a third unexpected start within five minutes, the next step applies a remedy or switches
// off, whatever came between them. Any other only gets a remedy as a third fault in a row.
pub fn a_third_crash_gets_a_remedy(
  code: Code?,
  audio_timeout: Duration?,
  history: History,
) -> ProofOnly<Bool> {
  claim result

  var session = Session.new(code, audio_timeout)
  spec var crashes = Crashes {}
  spec var has_held = true
  for (now, event) in history {
    // The session has the same two crashes, until their remedy is due.
    invariant has_held and counts(session, crashes)

    spec before = session
    proof an_event_keeps_count_of_crashes(session, crashes, event, now)
    order = apply(edit session, now, event)
    spec has_held = crashes.allows(before, now, event, session, order)
    spec crashes = crashes.after(before, now, event, order)
  }

  proof_only(has_held)
}

spec fn counts(session: Session, crashes: Crashes) -> Bool {
  session.is_consistent()
    and (if crashes.owed_from is some(from) {
      is_remedy_due(session) and session.due.time() == from
    })
    and if is_remedy_due(session) {
      session.modem.earlier_crash is none and session.modem.latest_crash is none
    } else {
      session.modem.earlier_crash?.at == crashes.earlier
        and session.modem.latest_crash?.at == crashes.latest
    }
}

proof fn an_event_keeps_count_of_crashes(
  session: Session,
  crashes: Crashes,
  event: Event,
  now: MonotonicTime,
) {
  require counts(session, crashes)

  spec holds = if applied(session, now, event) returns (next, order) {
    crashes.allows(session, now, event, next, order)
      and counts(next, crashes.after(session, now, event, order))
  }

  claim holds

  if event is :reply(tag, reply) {
    a_reply_keeps_count_of_crashes(session, crashes, tag, reply, now)
  } else if event is :advance {
    an_order_keeps_count_of_crashes(session, crashes, now)
  } else {
    prove holds by { cases event }
  }
}

proof fn a_reply_keeps_count_of_crashes(
  session: Session,
  crashes: Crashes,
  tag: Tag,
  reply: Reply,
  now: MonotonicTime,
) {
  require counts(session, crashes)

  spec next = told_one(session, :message(:reply(tag, reply)), now)

  claim counts(next, crashes)

  // Taking each command in turn keeps the search short.
  if session.exchange.awaited is some(awaited) and tag == session.exchange.last_tag {
    prove counts(next, crashes) by { cases awaited.command }
  }
}

proof fn an_order_keeps_count_of_crashes(session: Session, crashes: Crashes, now: MonotonicTime) {
  require counts(session, crashes)

  claim if advanced(session, now) returns (next, order) {
    crashes.allows(session, now, :advance, next, order)
      and counts(next, if stops_the_modem(order) { Crashes {} } else { crashes })
  }
}
