// Part of rule 6, of a Keeper: it never gives up. That its efforts succeed is only tested.

part of proved

// Whatever has happened, if a keeper's last step did nothing, it acts in one of two that come 30
// and 60 seconds later, unless it has switched off as asked, or its idle limit runs out before the
// power is back. While it has lost its place on the line, all that it writes is SYNC, which brings
// the padding, or RESTART.
pub fn a_keeper_never_gives_up(
  settings: Settings,
  saved_record: [u8]?,
  calls: Calls,
  latest: MonotonicTime,
) -> ProofOnly<Bool> {
  claim result

  var keeper = Keeper.new(settings, saved_record) catch _ { return proof_only(true) }
  var has_just_acted = false
  spec var has_held = true
  for (now, call) in calls {
    invariant has_held and keeper.last_heard <= latest
    invariant is_persisting(keeper.session, latest)
    invariant has_just_acted or is_timed(keeper.session)
    invariant keeper.parser.position() is not :lost(_) or keeper.session.needs_sync

    if now > latest { return proof_only(true) }
    proof {
      items = items_in(keeper, now, call)
      news_keeps_it_persisting(keeper.session, items, now, latest)
      a_request_keeps_it_persisting(told(keeper.session, items, now), :switch_off(now), now, latest)
      an_order_keeps_it_persisting(keeper.informed(now, items), now, latest)
      if request_in(call, now) is some(request) {
        a_request_keeps_it_persisting(keeper.session, request, now, latest)
      }

      if call is :step(received) {
        a_lost_place_is_noticed(keeper.session, keeper.parser.position(), received, now)
      }
    }

    action = make(edit keeper, now, call)
    prove is_persisting(keeper.session, latest) by { cases call }
    if call is :step(_) { has_just_acted = action is not :nothing }
    spec has_held = if keeper.parser.position() is :lost(_)
        and order_in(action) is some(:send(_, command)) {
      command is :sync | :restart
    }
  }

  if has_just_acted or is_off_as_asked(keeper.session) { return proof_only(has_held) }
  acts = acts_after_silence(edit keeper, latest)
  proof_only(has_held and acts)
}

fn is_off_as_asked(session: Session) -> Bool {
  session.request is :switch_off(_) and session.status is :switched_off
}

fn acts_after_silence(edit keeper: Keeper, latest: MonotonicTime) -> Bool {
  proved require is_persisting(keeper.session, latest) and keeper.last_heard <= latest
  proved require is_timed(keeper.session) and not is_off_as_asked(keeper.session)

  claim result

  was_off = keeper.session.status is :switched_off
  (first, second) = (latest + 30s, latest + 30s + 30s)

  // The first step may only notice a timeout or a pause, and begin a wait.
  proof {
    items = keeper.reading(first, "").items
    prove items == [] or items == [Item.damage]
    news_keeps_it_persisting(keeper.session, items, first, first)
    news_starts_no_command(keeper.session, items, first)
    a_quiet_step_leaves_a_short_wait(keeper.informed(first, items), first)
  }

  if keeper.step(first, "", _ => {}) is not :nothing { return true }
  if was_off {
    return keeper.idle_timer.limit is not none and is_off_as_asked(keeper.session)
  }

  prove is_ready_by(keeper.session, second)
  prove keeper.reading(second, "").items.is_empty()
  keeper.step(second, "", _ => {}) is not :nothing
}

spec fn is_ready_by(session: Session, time: MonotonicTime) -> Bool {
  session.is_consistent()
    and session.status is not :online | :switched_off
    and session.task is not :await_reply
    and session.due.time() is some(due)
    and due <= time
}

// Whether each wait has begun, as it has by the step after its order.
spec fn is_timed(session: Session) -> Bool {
  session.due.time() is not none
    and if session.exchange.awaited is some(awaited) { awaited.deadline.time() is not none }
}

proof fn a_quiet_step_leaves_a_short_wait(session: Session, now: MonotonicTime) {
  require is_persisting(session, now), is_timed(session)
  require if session.status is :online | :switched_off { session.due.earliest <= now }
  require if session.exchange.awaited?.deadline.time() is some(deadline) { deadline <= now }

  claim if advanced(session, now) returns (next, order) {
    order is not none or is_off_as_asked(session) or is_ready_by(next, now + 30s)
  }
}

spec fn is_near(deadline: Deadline, latest: MonotonicTime) -> Bool {
  deadline.earliest <= latest + 30s and if deadline.from_next_step is some(wait) { wait <= 30s }
}

spec fn is_persisting(session: Session, latest: MonotonicTime) -> Bool {
  session.is_consistent()
    and is_near(session.due, latest)
    and (if session.task is :await_reply {
      session.exchange.awaited is some(awaited) and is_near(awaited.deadline, latest)
    })
    and (if session.needs_sync {
      session.task is not :send(_) and session.exchange.awaited?.command is none | some(:sync)
    })
}

proof fn news_keeps_it_persisting(
  session: Session,
  items: [Item],
  now: MonotonicTime,
  latest: MonotonicTime,
) {
  require is_persisting(session, latest), now <= latest

  claim is_persisting(told(session, items, now), latest)
  claim if is_timed(session) { is_timed(told(session, items, now)) }

  if items.last() is some(last) {
    earlier = items[..items.size - 1]
    news_keeps_it_persisting(session, earlier, now, latest)
    one_item_keeps_it_persisting(told(session, earlier, now), last, now, latest)
  }
}

proof fn one_item_keeps_it_persisting(
  session: Session,
  item: Item,
  now: MonotonicTime,
  latest: MonotonicTime,
) {
  require is_persisting(session, latest), now <= latest

  claim is_persisting(told_one(session, item, now), latest)
  claim if is_timed(session) { is_timed(told_one(session, item, now)) }

  if item is :message(:reply(_, reply)) {
    prove is_persisting(told_one(session, item, now), latest) by { cases reply }
  }
}

proof fn a_request_keeps_it_persisting(
  session: Session,
  request: Request,
  now: MonotonicTime,
  latest: MonotonicTime,
) {
  require is_persisting(session, latest), now <= latest

  spec next = asked(session, request, now)

  claim is_persisting(next, latest) and next.needs_sync == session.needs_sync
  claim if is_timed(session) { is_timed(next) }
}

proof fn an_order_keeps_it_persisting(session: Session, now: MonotonicTime, latest: MonotonicTime) {
  require is_persisting(session, latest), now <= latest

  claim if advanced(session, now) returns (next, order) {
    is_persisting(next, latest)
      and (order is not none or is_timed(next))
      and (if session.needs_sync { next.needs_sync })
      and if session.needs_sync and order is some(:send(_, command)) { command is :sync | :restart }
  }
}

proof fn a_lost_place_is_noticed(
  session: Session,
  start: Position,
  bytes: [u8],
  now: MonotonicTime,
) {
  require start is not :lost(_) or session.needs_sync

  spec reading = framing.read(start, bytes)

  claim reading.position is not :lost(_) or told(session, reading.items, now).needs_sync

  if bytes.last() is some(last) {
    earlier = bytes[..bytes.size - 1]
    a_lost_place_is_noticed(session, start, earlier, now)
  }
}
