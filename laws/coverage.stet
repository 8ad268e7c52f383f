// Rule 3, of a Keeper: poor coverage alone never restarts, resets or power cycles the modem.

part of proved

// The last command that was written, until a reply with its tag has come. The step that returned it
// may have taken any time, so it's only known to have been written by the next one.
spec data Question { tag: Tag, command: Command, written_by: MonotonicTime? = none }

spec fn after_step(question: Question?, now: MonotonicTime) -> Question? {
  asked = try question
  Question { ..asked, written_by: asked.written_by else now }
}

// Whether an item shows something wrong with the modem or its line. Coverage can cause the rest.
// After a request, CLOSE may overtake an OPEN, so an ERROR needn't be for the last command.
spec fn shows_fault(item: Item, question: Question?, has_requested: Bool) -> Bool {
  match item {
    :damage | :message(:notice(:booted)) => true
    :message(:reply(_, :error)) if has_requested => true
    :message(:reply(tag, reply)) =>
      question is some(asked) and tag == asked.tag and not fits(asked.command, reply)
    else => false
  }
}

spec fn still_open(question: Question?, items: [Item]) -> Question? {
  asked = try question
  if items.any(item => is_reply_to(item, asked.tag)) { none } else { asked }
}

spec fn is_overdue(question: Question?, now: MonotonicTime) -> Bool {
  question is some(asked)
    and asked.command is not :attach | :open
    and asked.written_by is some(written_by)
    and now >= written_by + 2s
}

// No step writes RESTART, or touches the pins except to switch off and on as asked, until the modem
// itself has failed. That's judged by the bytes in each direction, and not by what the keeper makes
// of them. The idle limit counts as asking, and laws/idle_limit.stet says when it may.
pub fn coverage_never_makes_a_keeper_restart_the_modem(
  edit keeper: Keeper,
  calls: Calls,
) -> ProofOnly<Bool> {
  claim result

  if not is_running(keeper.session)
      or keeper.session.exchange.awaited is not none
      or keeper.session.exchange.overtaken is not none {
    return proof_only(true)
  }

  spec var question: Question? = none
  spec var has_requested = false
  spec var has_failed = false
  spec var has_held = true
  for (now, call) in calls {
    invariant has_held
    invariant has_failed or (is_running(keeper.session) and is_awaiting(keeper.session, question))
    invariant has_failed or owes_no_fault(keeper.session, has_requested)

    spec has_requested = has_requested or call is :call(_, _) | :hang_up | :switch_off
    spec items = items_in(keeper, now, call)
    spec has_failed = has_failed or items.any(item => shows_fault(item, question, has_requested))
    proof if not has_failed {
      news_of_coverage_is_harmless(keeper.session, items, now, question, has_requested)
    }

    spec informed = if call is :step(_) {
      keeper.informed(now, items)
    } else {
      told(keeper.session, items, now)
    }

    spec has_idled = informed.request != told(keeper.session, items, now).request
    spec question = still_open(question, items)
    spec has_failed = has_failed or is_overdue(question, now)
    spec has_requested = has_requested or has_idled

    proof if not has_failed {
      a_request_is_harmless(told(keeper.session, items, now), :switch_off(now), now, question)
      an_order_is_harmless(informed, now, question, has_requested)
      if request_in(call, now) is some(request) {
        a_request_is_harmless(keeper.session, request, now, question)
      }
    }

    spec asked_for = pins_asked_for(if has_idled { informed } else { keeper.session })
    action = make(edit keeper, now, call)
    spec has_held = has_failed or not is_remedy(order_in(action), asked_for)
    spec question = if order_in(action) is some(:send(tag, command)) {
      some(Question { tag, command })
    } else if call is :step(_) {
      after_step(question, now)
    } else {
      question
    }
  }

  proof_only(has_held)
}

spec fn owes_no_fault(session: Session, has_requested: Bool) -> Bool {
  if session.exchange.overtaken is some(overtaken) { has_requested and not overtaken.got_error }
}

spec fn is_awaiting(session: Session, question: Question?) -> Bool {
  awaited = session.exchange.awaited else return true
  question is some(asked)
    and asked.tag == session.exchange.last_tag
    and asked.command == awaited.command
    and (asked.command is :attach | :open
      or awaited.deadline == match asked.written_by {
        none => Deadline { from_next_step: 2s }
        some(time) => Deadline.at(time + 2s)
      })
}

proof fn news_of_coverage_is_harmless(
  session: Session,
  items: [Item],
  now: MonotonicTime,
  question: Question?,
  has_requested: Bool,
) {
  require is_running(session), is_awaiting(session, question), owes_no_fault(session, has_requested)
  require not items.any(item => shows_fault(item, question, has_requested))

  claim is_running(told(session, items, now))
  claim owes_no_fault(told(session, items, now), has_requested)
  claim pins_asked_for(told(session, items, now)) == pins_asked_for(session)
  claim is_awaiting(told(session, items, now), still_open(question, items))

  if items.last() is some(last) {
    earlier = items[..items.size - 1]
    before = told(session, earlier, now)
    news_of_coverage_is_harmless(session, earlier, now, question, has_requested)
    one_item_is_harmless(before, last, now, still_open(question, earlier), has_requested)
  }
}

proof fn one_item_is_harmless(
  session: Session,
  item: Item,
  now: MonotonicTime,
  question: Question?,
  has_requested: Bool,
) {
  require is_running(session), is_awaiting(session, question), owes_no_fault(session, has_requested)
  require not shows_fault(item, question, has_requested)

  spec after = told_one(session, item, now)

  claim is_running(after) and is_awaiting(after, question) and owes_no_fault(after, has_requested)
  claim pins_asked_for(after) == pins_asked_for(session)
  claim if is_reply_to(item, session.exchange.last_tag) { after.exchange.awaited is none }
  claim after.exchange.last_tag == session.exchange.last_tag

  one_item_starts_no_command(session, item, now)

  // Taking each reply in turn keeps the search short.
  if item is :message(:reply(_, reply)) {
    prove is_running(after) by { cases reply }
    prove owes_no_fault(after, has_requested) by { cases reply }
    prove pins_asked_for(after) == pins_asked_for(session) by { cases reply }
  }
}

proof fn an_order_is_harmless(
  session: Session,
  now: MonotonicTime,
  question: Question?,
  has_requested: Bool,
) {
  require is_running(session), is_awaiting(session, question), owes_no_fault(session, has_requested)
  require not is_overdue(question, now)

  claim if advanced(session, now) returns (next, order) {
    not is_remedy(order, pins_asked_for(session))
      and is_running(next)
      and owes_no_fault(next, has_requested)
      and (order is some(:send(_, _)) or is_awaiting(next, after_step(question, now)))
  }
}

proof fn a_request_is_harmless(
  session: Session,
  request: Request,
  now: MonotonicTime,
  question: Question?,
) {
  require is_running(session), is_awaiting(session, question), owes_no_fault(session, true)

  spec next = asked(session, request, now)

  claim is_running(next) and is_awaiting(next, question) and owes_no_fault(next, true)
}
