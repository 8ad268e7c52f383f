// When the idle limit switches a box off, and when rules 3 and 6 keep it from doing so.

part of proved

// What the idle limit depends on, going by the program's calls and the statuses that it has seen.
spec data Idleness {
  count_began: MonotonicTime? = none,
  // The last step, or the count's beginning if that came later.
  last_seen: MonotonicTime? = none,
  // How much of the time up to then a call spent waiting for coverage.
  waited: Duration = 0s,
  has_call_been_online: Bool = false,
}

// The time since the last step belongs to the status that the next one finds.
spec fn Idleness.waited_by(self, now: MonotonicTime, before: Keeper) -> Duration {
  is_waiting = before.session.request is :call and match before.session.status {
    :attaching | :opening => true
    :down(trouble) =>
      trouble is :searching | :attach_failed | :detached | :open_failed | :line_damaged
    else => false
  }

  if is_waiting and @last_seen is some(last) and now > last {
    @waited + (now - last)
  } else {
    @waited
  }
}

spec fn Idleness.after(
  self,
  now: MonotonicTime,
  call: Call,
  before: Keeper,
  next: Keeper,
) -> Idleness {
  is_refused = call is :call(host, port) and (Host.of(host) is none or port == 0)
  is_same_call = next.session.request is :call and next.destination == before.destination
  count = match call {
    :call(_, _) | :hang_up if not is_refused => Idleness { count_began: now, last_seen: now }
    :step(_) => Idleness {
      count_began: @count_began else now,
      last_seen: now,
      waited: @waited_by(now, before),
    }
    else => self
  }

  Idleness {
    ..count,
    has_call_been_online: next.session.status is :online
      or (@has_call_been_online and is_same_call),
  }
}

// Only a step makes a request of its own, which is to switch off. It never does so without a limit,
// before the whole limit has passed on top of a call's waits for coverage, or once the wanted call
// has been online. It always does so at the limit if the box has hung up. `step`'s own claims say
// that it's just like the program's.
pub fn only_an_idle_box_switches_itself_off(
  settings: Settings,
  saved_record: [u8]?,
  calls: Calls,
) -> ProofOnly<Bool> {
  claim result

  var keeper = Keeper.new(settings, saved_record) catch _ { return proof_only(true) }
  spec var idleness = Idleness {}
  spec var has_held = true
  for (now, call) in calls {
    invariant has_held and knows_if_online(keeper.session)
    invariant keeper.idle_timer.limit == settings.idle_limit
    invariant settings.idle_limit is none or keeps_count(keeper, idleness)
    invariant if idleness.has_call_been_online { has_got_through(keeper.session) }

    spec before = keeper
    spec items = items_in(keeper, now, call)
    proof {
      news_keeps_the_request(keeper.session, items, now)
      a_request_keeps_it_knowing(told(keeper.session, items, now), :switch_off(now), now)
      an_order_keeps_the_request(keeper.informed(now, items), now)
      if request_in(call, now) is some(request) {
        a_request_keeps_it_knowing(keeper.session, request, now)
      }
    }

    _ = make(edit keeper, now, call)

    spec is_due = call is :step(_)
      and settings.idle_limit is some(limit)
      and idleness.count_began is some(began)
      and now - began >= limit
    spec is_due_without_waits = settings.idle_limit is some(limit)
      and idleness.count_began is some(began)
      and now - began - idleness.waited_by(now, before) >= limit
    spec is_spared =
      idleness.has_call_been_online or told(before.session, items, now).status is :online
    spec has_held = request_in(call, now) is not none
      or if keeper.session.request == before.session.request {
        not (is_due and before.session.request is :hang_up)
      } else {
        keeper.session.request == :switch_off(now)
          and is_due
          and is_due_without_waits
          and not is_spared
      }

    spec idleness = idleness.after(now, call, before, keeper)
    prove knows_if_online(keeper.session) by { cases call }
    prove if idleness.has_call_been_online { has_got_through(keeper.session) } by { cases call }
  }

  proof_only(has_held)
}

spec fn keeps_count(keeper: Keeper, idleness: Idleness) -> Bool {
  timer = keeper.idle_timer
  timer.started == idleness.count_began
    and timer.last_step == idleness.last_seen
    and timer.paused == idleness.waited
    and idleness.waited >= 0s
    and (if idleness.count_began is none { idleness.last_seen is none })
    and (if keeper.session.request is :hang_up { idleness.waited == 0s })
}

proof fn a_request_keeps_it_knowing(session: Session, request: Request, now: MonotonicTime) {
  require knows_if_online(session)

  claim knows_if_online(asked(session, request, now))
}

// A call that's searching, attaching or opening doesn't become idle, in any coverage and with any
// damage on the line, until the modem fails or the SIM, the network or the station turns it away.
// Damage that makes the modem look silent counts as its failing.
pub fn coverage_never_makes_a_call_idle(edit session: Session, history: History) -> Bool {
  proved require session.is_consistent() and session.request is :call
  proved require session.status is :down(:searching) | :attaching | :opening

  claim result

  for (now, event) in history {
    // The call is spared after every event, and not just the last.
    invariant is_still_calling(session)

    if event is :call | :hang_up | :switch_off or is_turned_away(event) { break }
    if event is not :damage and is_modem_at_fault(session, now, event) { break }
    proof an_event_keeps_it_calling(session, event, now)
    _ = apply(edit session, now, event)
  }

  not idle_timer.is_idle(session)
}

fn is_turned_away(event: Event) -> Bool {
  event is :reply(_, :sim(:absent | :locked(_)) | :network(:denied) | :refused)
}

spec fn is_still_calling(session: Session) -> Bool {
  session.is_consistent() and session.request is :call and not idle_timer.is_idle(session)
}

proof fn an_event_keeps_it_calling(session: Session, event: Event, now: MonotonicTime) {
  require is_still_calling(session), event is not :call | :hang_up | :switch_off
  require not is_turned_away(event), event is :damage or not is_modem_at_fault(session, now, event)

  claim if applied(session, now, event) returns (next, _) { is_still_calling(next) }
}
