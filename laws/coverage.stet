// Rule 3: poor coverage alone never restarts, resets or power cycles the modem.

part of proved

// Whether the modem is running, or else has been switched off and is ready to start.
fn is_running(session: Session) -> Bool {
  if session.status is :switched_off {
    return session.task is :let_run and session.exchange.awaited is none
  }

  session.task is not :cut_power | :hold_reset | :let_run | :restart | :send(:restart)
}

// Switching off cuts the power, and the next request puts it back.
fn pins_asked_for(session: Session) -> Pins? {
  is_off = session.status is :switched_off
  if is_off == (session.request is :switch_off(_)) { return none }
  Pins { power: is_off, reset: false }
}

fn is_remedy(order: Order?, asked_for: Pins?) -> Bool {
  order is some(:send(_, :restart)) or (order is some(:set_pins(pins)) and pins != asked_for)
}

// The last command that was written, until a reply with its tag has come. The step that returned it
// may have taken any time, so it's only known to have been written by the next one.
spec data Question { tag: Tag, command: Command, written_by: MonotonicTime? = none }

spec fn after_step(question: Question?, now: MonotonicTime) -> Question? {
  asked = try question
  Question { ..asked, written_by: asked.written_by else now }
}

// Whether an item shows something wrong with the modem or its line. Coverage can cause the rest.
// After a request, CLOSE may overtake an OPEN, so an ERROR needn't be for the last command.
spec fn shows_fault(item: Item, question: Question?, has_requested: Bool) -> Bool {
  match item {
    :damage | :message(:notice(:booted)) => true
    :message(:reply(_, :error)) if has_requested => true
    :message(:reply(tag, reply)) =>
      question is some(asked) and tag == asked.tag and not fits(asked.command, reply)
    else => false
  }
}

spec fn still_open(question: Question?, items: [Item]) -> Question? {
  asked = try question
  if items.any(item => is_reply_to(item, asked.tag)) { none } else { asked }
}

spec fn is_overdue(question: Question?, now: MonotonicTime) -> Bool {
  question is some(asked)
    and asked.command is not :attach | :open
    and asked.written_by is some(written_by)
    and now >= written_by + 2s
}

// No step writes RESTART, or touches the pins except to switch off and on as asked, until the modem
// itself has failed. That's judged by the bytes in each direction, and not by what the keeper makes
// of them. The idle limit counts as asking, and laws/idle_limit.stet says when it may.
//
// The modem has failed if the line is damaged, if it restarts by itself, or if it doesn't answer
// one of its own commands properly within 2 seconds of the step after the one that returned it.
// After a request, any ERROR counts as improper, even a late one. ATTACH and OPEN may take any
// time.
pub fn coverage_never_makes_a_keeper_restart_the_modem(
  edit keeper: Keeper,
  calls: Calls,
) -> ProofOnly<Bool> {
  claim result

  if not is_running(keeper.session)
      or keeper.session.exchange.awaited is not none
      or keeper.session.exchange.overtaken is not none {
    return proof_only(true)
  }

  spec var question: Question? = none
  spec var has_requested = false
  spec var has_failed = false
  spec var has_held = true
  for (now, call) in calls {
    invariant has_held
    invariant has_failed or (is_running(keeper.session) and is_awaiting(keeper.session, question))
    invariant has_failed or owes_no_fault(keeper.session, has_requested)

    spec has_requested = has_requested or call is :call(_, _) | :hang_up | :switch_off
    spec items = items_in(keeper, now, call)
    spec has_failed = has_failed or items.any(item => shows_fault(item, question, has_requested))
    proof if not has_failed {
      news_of_coverage_is_harmless(keeper.session, items, now, question, has_requested)
    }

    spec informed = if call is :step(_) {
      keeper.informed(now, items)
    } else {
      told(keeper.session, items, now)
    }

    spec has_idled = informed.request != told(keeper.session, items, now).request
    spec question = still_open(question, items)
    spec has_failed = has_failed or is_overdue(question, now)
    spec has_requested = has_requested or has_idled

    proof if not has_failed {
      a_request_is_harmless(told(keeper.session, items, now), :switch_off(now), now, question)
      an_order_is_harmless(informed, now, question, has_requested)
      if request_in(call, now) is some(request) {
        a_request_is_harmless(keeper.session, request, now, question)
      }
    }

    spec asked_for = pins_asked_for(if has_idled { informed } else { keeper.session })
    action = make(edit keeper, now, call)
    spec has_held = has_failed or not is_remedy(order_in(action), asked_for)
    spec question = if order_in(action) is some(:send(tag, command)) {
      some(Question { tag, command })
    } else if call is :step(_) {
      after_step(question, now)
    } else {
      question
    }
  }

  proof_only(has_held)
}

spec fn owes_no_fault(session: Session, has_requested: Bool) -> Bool {
  if session.exchange.overtaken is some(overtaken) { has_requested and not overtaken.got_error }
}

spec fn is_awaiting(session: Session, question: Question?) -> Bool {
  awaited = session.exchange.awaited else return true
  question is some(asked)
    and asked.tag == session.exchange.last_tag
    and asked.command == awaited.command
    and (asked.command is :attach | :open
      or awaited.deadline == match asked.written_by {
        none => Deadline { from_next_step: 2s }
        some(time) => Deadline.at(time + 2s)
      })
}

proof fn news_of_coverage_is_harmless(
  session: Session,
  items: [Item],
  now: MonotonicTime,
  question: Question?,
  has_requested: Bool,
) {
  require is_running(session), is_awaiting(session, question), owes_no_fault(session, has_requested)
  require not items.any(item => shows_fault(item, question, has_requested))

  claim is_running(told(session, items, now))
  claim owes_no_fault(told(session, items, now), has_requested)
  claim pins_asked_for(told(session, items, now)) == pins_asked_for(session)
  claim is_awaiting(told(session, items, now), still_open(question, items))

  if items.last() is some(last) {
    earlier = items[..items.size - 1]
    before = told(session, earlier, now)
    news_of_coverage_is_harmless(session, earlier, now, question, has_requested)
    one_item_is_harmless(before, last, now, still_open(question, earlier), has_requested)
  }
}

proof fn one_item_is_harmless(
  session: Session,
  item: Item,
  now: MonotonicTime,
  question: Question?,
  has_requested: Bool,
) {
  require is_running(session), is_awaiting(session, question), owes_no_fault(session, has_requested)
  require not shows_fault(item, question, has_requested)

  spec after = told_one(session, item, now)

  claim is_running(after) and is_awaiting(after, question) and owes_no_fault(after, has_requested)
  claim pins_asked_for(after) == pins_asked_for(session)
  claim if is_reply_to(item, session.exchange.last_tag) { after.exchange.awaited is none }
  claim after.exchange.last_tag == session.exchange.last_tag

  one_item_starts_no_command(session, item, now)

  // Taking each reply in turn keeps the search short.
  if item is :message(:reply(_, reply)) {
    prove is_running(after) by { cases reply }
    prove owes_no_fault(after, has_requested) by { cases reply }
    prove pins_asked_for(after) == pins_asked_for(session) by { cases reply }
  }
}

proof fn an_order_is_harmless(
  session: Session,
  now: MonotonicTime,
  question: Question?,
  has_requested: Bool,
) {
  require is_running(session), is_awaiting(session, question), owes_no_fault(session, has_requested)
  require not is_overdue(question, now)

  claim if advanced(session, now) returns (next, order) {
    not is_remedy(order, pins_asked_for(session))
      and is_running(next)
      and owes_no_fault(next, has_requested)
      and (order is some(:send(_, _)) or is_awaiting(next, after_step(question, now)))
  }
}

proof fn a_request_is_harmless(
  session: Session,
  request: Request,
  now: MonotonicTime,
  question: Question?,
) {
  require is_running(session), is_awaiting(session, question), owes_no_fault(session, true)

  spec next = asked(session, request, now)

  claim is_running(next) and is_awaiting(next, question) and owes_no_fault(next, true)
}

// Unless a remedy is already under way, none is ordered until the modem itself has failed.
pub fn coverage_never_restarts_the_modem(edit session: Session, history: History) -> Bool {
  claim result

  if not is_running(session) { return true }
  for (now, event) in history {
    // No remedy is ever due, so none can be ordered.
    invariant is_running(session)

    if is_modem_at_fault(session, now, event) { return true }
    proof an_event_leaves_it_running(session, event, now)
    asked_for = pins_asked_for(session)
    if is_remedy(apply(edit session, now, event), asked_for) { return false }
  }

  true
}

proof fn an_event_leaves_it_running(session: Session, event: Event, now: MonotonicTime) {
  require is_running(session), not is_modem_at_fault(session, now, event)

  spec holds = if applied(session, now, event) returns (next, order) {
    is_running(next) and not is_remedy(order, pins_asked_for(session))
  }

  claim holds

  if event is :reply(_, reply) {
    prove holds by { cases reply }
  } else {
    prove holds by { cases event }
  }
}

// How far the check has got that follows the last damage.
type Recheck = under_way | found_stage_missing | clean

table recheck_after(answer: Reply) -> Recheck {
  :session_open(true) or :sim(:absent) or :network(:searching | :denied) => :clean
  :attached(false) or :session_open(false) => :found_stage_missing
  _                                        => :under_way
}

// Nor does damage lead to a remedy, so long as a clean check follows it each time. That's one that
// finds the session open, finds something to wait for, or acts on a stage that it found missing.
pub fn lone_line_errors_never_restart_the_modem(edit session: Session, history: History) -> Bool {
  claim result

  if not is_running(session) or session.modem.faults > 0 { return true }
  var recheck = Recheck.clean
  for (now, event) in history {
    invariant is_running(session) and is_short_of_a_remedy(session, recheck)

    if event is :damage {
      if recheck is not :clean { return true }
      recheck = :under_way
    } else if is_modem_at_fault(session, now, event) {
      return true
    }

    proof {
      if event is :advance { an_order_stays_short_of_a_remedy(session, recheck, now) }
      if event is :reply(tag, reply) {
        a_reply_stays_short_of_a_remedy(session, recheck, tag, reply, now)
      }
    }

    answer = answer_in(session, event)
    asked_for = pins_asked_for(session)
    order = apply(edit session, now, event)
    if is_remedy(order, asked_for) { return false }
    if order is not none and recheck is :found_stage_missing { recheck = :clean }
    if recheck is :under_way and answer is some(reply) { recheck = recheck_after(reply) }
    prove is_running(session) and is_short_of_a_remedy(session, recheck)
  }

  true
}

// One fault at most is left standing, and the only damage that can come on top of it is excusable.
spec fn is_short_of_a_remedy(session: Session, recheck: Recheck) -> Bool {
  modem = session.modem
  standing = modem.faults - Int(modem.backoff_if_excused is not none)
  is_sending = session.task is :send(:attach | :open) and session.exchange.awaited is none
  is_waiting =
    session.task is :await_reply and session.exchange.awaited?.command is some(:attach | :open)
  is_at_step = session.status is :attaching | :opening
    and (is_sending or is_waiting)
    and (session.status is :opening) == (command_in_hand(session) == :open)
    and (if session.status is :opening { session.may_send(:open) })
  is_closing = session.status is :hanging_up and session.link is :left and match session.task {
    :check => session.exchange.awaited is none
    :await_reply => session.exchange.awaited?.command is some(:sync | :close)
    else => false
  }

  match recheck {
    :under_way => standing <= 1
    :found_stage_missing => modem.faults == 0 or (standing <= 1 and is_at_step and is_sending)
    :clean => modem.faults <= Int(is_at_step or is_closing)
  }
}

proof fn an_order_stays_short_of_a_remedy(session: Session, recheck: Recheck, now: MonotonicTime) {
  require is_running(session), is_short_of_a_remedy(session, recheck)
  require not is_modem_at_fault(session, now, :advance)

  claim if advanced(session, now) returns (next, order) {
    has_acted = order is not none and recheck is :found_stage_missing
    not is_remedy(order, pins_asked_for(session))
      and is_running(next)
      and is_short_of_a_remedy(next, if has_acted { :clean } else { recheck })
  }
}

proof fn a_reply_stays_short_of_a_remedy(
  session: Session,
  recheck: Recheck,
  tag: Tag,
  reply: Reply,
  now: MonotonicTime,
) {
  require is_running(session), is_short_of_a_remedy(session, recheck)
  require not is_modem_at_fault(session, now, :reply(tag, reply))

  spec next = told_one(session, :message(:reply(tag, reply)), now)
  spec is_news = recheck is :under_way and answer_in(session, :reply(tag, reply)) is not none

  claim is_running(next)
    and is_short_of_a_remedy(next, if is_news { recheck_after(reply) } else { recheck })
}
