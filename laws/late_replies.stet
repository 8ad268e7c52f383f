// Rule 2: a reply that arrives after its timeout never completes a later command.

part of proved

spec fn without_replies_to(items: [Item], tag: Int) -> [Item] {
  items.filter(item => not is_reply_to(item, tag))
}

// Once a step has reached a command's deadline, no later line has its tag, and each later step does
// just what it would if the replies with that tag hadn't come.
pub fn a_keeper_ignores_late_replies(
  edit keeper: Keeper,
  late: MonotonicTime,
  received_late: [u8],
  calls: Calls,
) -> ProofOnly<Bool> {
  claim result

  tag = keeper.session.exchange.last_tag
  deadline = keeper.session.exchange.awaited?.deadline.time() else return proof_only(true)
  if late < deadline { return proof_only(true) }

  proof news_starts_no_command(keeper.session, keeper.reading(late, received_late).items, late)
  _ = keeper.step(late, received_late, _ => {})

  spec var has_held = true
  for (now, call) in calls {
    invariant has_held and keeper.session.exchange.is_over(tag)

    spec before = keeper.session
    spec items = items_in(keeper, now, call)
    spec unaware = keeper.informed(now, without_replies_to(items, tag))
    proof {
      news_starts_no_command(before, items, now)
      late_replies_are_no_news(before, items, now, tag)
      a_request_revives_no_tag(told(before, items, now), :switch_off(now), now, tag)
      an_order_reuses_no_tag(keeper.informed(now, items), now, tag)
      if request_in(call, now) is some(request) {
        a_request_revives_no_tag(before, request, now, tag)
      }
    }

    action = make(edit keeper, now, call)
    if call is not :step(_) { continue }

    spec has_held = not (order_in(action) is some(:send(later, _)) and later == tag)
      and if advanced(unaware, now) returns (session, order) {
        identical(keeper.session, session) and order_in(action) == order
      }
  }

  proof_only(has_held)
}

proof fn late_replies_are_no_news(session: Session, items: [Item], now: MonotonicTime, tag: Tag) {
  require session.exchange.is_over(tag)

  claim identical(told(session, items, now), told(session, without_replies_to(items, tag), now))

  if items.size > 0 {
    earlier = items[..items.size - 1]
    late_replies_are_no_news(session, earlier, now, tag)
    news_starts_no_command(session, earlier, now)
  }
}

proof fn an_order_reuses_no_tag(session: Session, now: MonotonicTime, tag: Tag) {
  require session.exchange.is_over(tag)

  claim if advanced(session, now) returns (next, order) {
    next.exchange.is_over(tag) and not (order is some(:send(later, _)) and later == tag)
  }
}

proof fn a_request_revives_no_tag(
  session: Session,
  request: Request,
  now: MonotonicTime,
  tag: Tag,
) {
  require session.exchange.is_over(tag)

  claim asked(session, request, now).exchange.is_over(tag)
}

// Once a command's deadline has been reached, no reply with its tag changes anything, ever.
//
// The law above only compares what a whole step leaves. This one adds that the reply itself changes
// nothing, and covers any order of events, even one that no step could bring.
pub fn a_late_reply_changes_nothing(
  edit session: Session,
  late: MonotonicTime,
  history: History,
  reply: Reply,
  now: MonotonicTime,
) -> ProofOnly<Bool> {
  claim result

  tag = session.exchange.last_tag
  deadline = session.exchange.awaited?.deadline.time() else return proof_only(true)
  if late < deadline { return proof_only(true) }

  _ = session.advance(late)
  for (time, event) in history {
    invariant session.exchange.is_over(tag)

    proof an_event_revives_no_tag(session, event, time, tag)

    // No later command is given the same tag.
    if apply(edit session, time, event) is some(:send(later, _)) and later == tag {
      return proof_only(false)
    }
  }

  spec before = session
  session.receive_reply(tag, reply, now)
  proof_only(identical(session, before))
}

proof fn an_event_revives_no_tag(session: Session, event: Event, now: MonotonicTime, tag: Tag) {
  require session.exchange.is_over(tag)

  spec holds = if applied(session, now, event) returns (next, order) {
    next.exchange.is_over(tag) and not (order is some(:send(later, _)) and later == tag)
  }

  claim holds

  if event is :reply(its_tag, reply) {
    one_item_starts_no_command(session, :message(:reply(its_tag, reply)), now)
  } else if event is :advance {
    an_order_reuses_no_tag(session, now, tag)
  }
}
