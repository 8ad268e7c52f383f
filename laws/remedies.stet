// Rule 5, of the state machine: the remedies come gentlest first.

part of proved

// After the first power-up, the reset pin only ever follows a restart command, and a power cut only
// ever follows the reset pin or a request to switch off. After that one, the remedies begin again.
pub fn remedies_come_in_order(
  code: Code?,
  audio_timeout: Duration?,
  start: MonotonicTime,
  history: History,
) -> Bool {
  claim result

  var session = Session.new(code, audio_timeout), last: Remedy? = none
  _ = session.advance(start)
  for (now, event) in history {
    invariant is_climbing(session, last)

    proof {
      if event is :advance { an_order_keeps_it_climbing(session, last, now) }
      if event is :reply(tag, reply) { a_reply_keeps_it_climbing(session, last, tag, reply, now) }
      if event is not :advance | :reply(_, _) {
        the_rest_keep_it_climbing(session, last, event, now)
      }
    }

    order = apply(edit session, now, event)
    remedy = remedy_in(order, session)
    if remedy == :power_cycle and last != :reset_pin { return false }
    if remedy == :reset_pin and last != :restart_command { return false }
    last = last_remedy_after(order, session, last)
  }

  true
}

fn remedy_in(order: Order?, session: Session) -> Remedy? {
  match try order {
    :send(_, :restart) => :restart_command
    :set_pins(pins) if not pins.power and session.request is not :switch_off(_) => :power_cycle
    :set_pins(pins) if pins.reset => :reset_pin
    else => none
  }
}

fn last_remedy_after(order: Order?, session: Session, last: Remedy?) -> Remedy? {
  if order is not none and session.status is :switched_off {
    none
  } else {
    remedy_in(order, session) else last
  }
}

// Any remedy that's due is the one that follows the last.
spec fn is_climbing(session: Session, last: Remedy?) -> Bool {
  noted = session.modem.last_remedy
  (earlier, latest) = (session.modem.earlier_crash, session.modem.latest_crash)
  are_crashes_current = if is_remedy_due(session) {
    earlier is none and latest is none
  } else {
    (earlier?.after is none or earlier?.after == last)
      and (latest?.after is none or latest?.after == last)
  }

  session.is_consistent() and are_crashes_current and match session.task {
    :restart => noted == :restart_command
    :hold_reset => noted == :reset_pin and last == :restart_command
    :cut_power => noted == :power_cycle and last == :reset_pin
    else => noted is none or noted == last
  }
}

proof fn a_reply_keeps_it_climbing(
  session: Session,
  last: Remedy?,
  tag: Tag,
  reply: Reply,
  now: MonotonicTime,
) {
  require is_climbing(session, last)

  claim is_climbing(told_one(session, :message(:reply(tag, reply)), now), last) by { cases reply }
}

proof fn the_rest_keep_it_climbing(
  session: Session,
  last: Remedy?,
  event: Event,
  now: MonotonicTime,
) {
  require is_climbing(session, last), event is not :advance | :reply(_, _)

  claim if applied(session, now, event) returns (next, _) { is_climbing(next, last) }
}

proof fn an_order_keeps_it_climbing(session: Session, last: Remedy?, now: MonotonicTime) {
  require is_climbing(session, last)

  claim if advanced(session, now) returns (next, order) {
    is_climbing(next, last_remedy_after(order, next, last))
      and (if remedy_in(order, next) == :power_cycle { last == :reset_pin })
      and (if remedy_in(order, next) == :reset_pin { last == :restart_command })
  }
}
