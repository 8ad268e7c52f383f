// Rule 3, of a Keeper: poor coverage alone never restarts, resets or power cycles the modem.

part of proved

// The last command that was written, until a reply with its tag has come.
spec data Question { tag: Tag, command: Command, asked_at: MonotonicTime }

// Whether an item shows something wrong with the modem or its line. Coverage can cause the rest.
spec fn shows_fault(item: Item, question: Question?) -> Bool {
  match item {
    :damage | :message(:notice(:booted)) => true
    :message(:reply(tag, reply)) =>
      question is some(asked) and tag == asked.tag and not fits(asked.command, reply)
    else => false
  }
}

spec fn still_open(question: Question?, items: [Item]) -> Question? {
  asked = try question
  if items.any(item => is_reply_to(item, asked.tag)) { none } else { asked }
}

spec fn is_overdue(question: Question?, now: MonotonicTime) -> Bool {
  question is some(asked) and asked.command is not :attach | :open and now >= asked.asked_at + 2s
}

// No step touches the pins or writes RESTART until the modem itself has failed. That's judged by
// the bytes in each direction, and not by what the keeper makes of them.
pub fn coverage_never_makes_a_keeper_restart_the_modem(
  edit keeper: Keeper,
  calls: Calls,
) -> ProofOnly<Bool> {
  claim result

  if not is_running(keeper.session) or keeper.session.exchange.awaited is not none {
    return proof_only(true)
  }

  spec var question: Question? = none
  spec var has_failed = false
  spec var has_held = true
  for (now, call) in calls {
    invariant has_held
    invariant has_failed or (is_running(keeper.session) and is_awaiting(keeper.session, question))

    spec items = items_in(keeper, now, call)
    spec has_failed = has_failed or items.any(item => shows_fault(item, question))
    proof if not has_failed {
      news_of_coverage_is_harmless(keeper.session, items, now, question)
    }

    spec question = still_open(question, items)
    spec has_failed = has_failed or is_overdue(question, now)

    action = make(edit keeper, now, call)
    spec has_held = has_failed or order_in(action) is not some(:set_pins(_) | :send(_, :restart))
    spec question = if order_in(action) is some(:send(tag, command)) {
      some(Question { tag, command, asked_at: now })
    } else {
      question
    }
  }

  proof_only(has_held)
}

spec fn is_awaiting(session: Session, question: Question?) -> Bool {
  awaited = session.exchange.awaited else return true
  question is some(asked)
    and asked.tag == session.exchange.last_tag
    and asked.command == awaited.command
    and awaited.deadline >= asked.asked_at + 2s
}

proof fn news_of_coverage_is_harmless(
  session: Session,
  items: [Item],
  now: MonotonicTime,
  question: Question?,
) {
  require is_running(session), is_awaiting(session, question)
  require not items.any(item => shows_fault(item, question))

  claim is_running(told(session, items, now))
  claim is_awaiting(told(session, items, now), still_open(question, items))

  if items.last() is some(last) {
    earlier = items[..items.size - 1]
    before = told(session, earlier, now)
    news_of_coverage_is_harmless(session, earlier, now, question)
    one_item_is_harmless(before, last, now, still_open(question, earlier))
  }
}

proof fn one_item_is_harmless(
  session: Session,
  item: Item,
  now: MonotonicTime,
  question: Question?,
) {
  require is_running(session), is_awaiting(session, question), not shows_fault(item, question)

  spec after = told_one(session, item, now)

  claim is_running(after) and is_awaiting(after, question)
  claim if is_reply_to(item, session.exchange.last_tag) { after.exchange.awaited is none }
  claim after.exchange.last_tag == session.exchange.last_tag
}
