// Laws about many calls, which are here only to be proved. Each function makes the real calls, and
// claims that its rule is never broken. The package's users can't import this file.
//
// Most parts in laws/ are about a whole Keeper. Most of the laws here are about one piece of it.

part laws/shared/histories, laws/shared/terms, laws/shared/lemmas
part laws/audio, laws/lost_place, laws/late_replies, laws/coverage, laws/codes, laws/persistence
part laws/requests, laws/idle_limit, laws/crashes

import ./driver/commands { Code, Command, Host }
import ./driver/deadline { Deadline }
import ./driver/framing { Item, Position, Reading }
import ./driver/idle_timer
import ./driver/listening { advanced, asked, audible, told, told_one }
import ./driver/messages { Bars, Message, Notice, Reply, Tag, Tries, full_tries, max_block_size }
import ./driver/modem_recovery { Remedy }
import ./driver/parser { Parser }
import ./driver/record
import ./driver/session { Order, Pins, Request, Session }
import ./driver/sim_lock { SimLock }
import ./driver/wording
import ./modem { Action, Keeper, Settings, order_in }

// After the first power-up, the reset pin only ever follows a restart command, and a power cut only
// ever follows the reset pin or a request to switch off. After that one, the remedies begin again.
pub fn remedies_come_in_order(
  code: Code?,
  audio_timeout: Duration?,
  start: MonotonicTime,
  history: History,
) -> Bool {
  claim result

  var session = Session.new(code, audio_timeout), last: Remedy? = none
  _ = session.advance(start)
  for (now, event) in history {
    invariant is_climbing(session, last)

    proof {
      if event is :advance { an_order_keeps_it_climbing(session, last, now) }
      if event is :reply(tag, reply) { a_reply_keeps_it_climbing(session, last, tag, reply, now) }
      if event is not :advance | :reply(_, _) {
        the_rest_keep_it_climbing(session, last, event, now)
      }
    }

    order = apply(edit session, now, event)
    remedy = remedy_in(order, session)
    if remedy == :power_cycle and last != :reset_pin { return false }
    if remedy == :reset_pin and last != :restart_command { return false }
    last = last_remedy_after(order, session, last)
  }

  true
}

fn remedy_in(order: Order?, session: Session) -> Remedy? {
  match try order {
    :send(_, :restart) => :restart_command
    :set_pins(pins) if not pins.power and session.request is not :switch_off(_) => :power_cycle
    :set_pins(pins) if pins.reset => :reset_pin
    else => none
  }
}

fn last_remedy_after(order: Order?, session: Session, last: Remedy?) -> Remedy? {
  if order is not none and session.status is :switched_off {
    none
  } else {
    remedy_in(order, session) else last
  }
}

// Any remedy that's due is the one that follows the last.
spec fn is_climbing(session: Session, last: Remedy?) -> Bool {
  noted = session.modem.last_remedy
  (earlier, latest) = (session.modem.earlier_crash, session.modem.latest_crash)
  are_crashes_current = if is_remedy_due(session) {
    earlier is none and latest is none
  } else {
    (earlier?.after is none or earlier?.after == last)
      and (latest?.after is none or latest?.after == last)
  }

  session.is_consistent() and are_crashes_current and match session.task {
    :restart => noted == :restart_command
    :hold_reset => noted == :reset_pin and last == :restart_command
    :cut_power => noted == :power_cycle and last == :reset_pin
    else => noted is none or noted == last
  }
}

proof fn a_reply_keeps_it_climbing(
  session: Session,
  last: Remedy?,
  tag: Tag,
  reply: Reply,
  now: MonotonicTime,
) {
  require is_climbing(session, last)

  claim is_climbing(told_one(session, :message(:reply(tag, reply)), now), last) by { cases reply }
}

proof fn the_rest_keep_it_climbing(
  session: Session,
  last: Remedy?,
  event: Event,
  now: MonotonicTime,
) {
  require is_climbing(session, last), event is not :advance | :reply(_, _)

  claim if applied(session, now, event) returns (next, _) { is_climbing(next, last) }
}

proof fn an_order_keeps_it_climbing(session: Session, last: Remedy?, now: MonotonicTime) {
  require is_climbing(session, last)

  claim if advanced(session, now) returns (next, order) {
    is_climbing(next, last_remedy_after(order, next, last))
      and (if remedy_in(order, next) == :power_cycle { last == :reset_pin })
      and (if remedy_in(order, next) == :reset_pin { last == :restart_command })
  }
}

// Once the network has come back, or a session has been open, the radio isn't turned off and the
// data service isn't dropped until a step has been tried, the audio has stopped or the network has
// been lost again.
pub fn a_working_stage_gets_a_try(code: Code?, audio_timeout: Duration?, history: History) -> Bool {
  claim result

  var session = Session.new(code, audio_timeout), is_owed_a_try = false
  for (now, event) in history {
    invariant is_ladder_sound(session, is_owed_a_try)

    proof {
      if event is :advance { an_order_keeps_the_ladder_sound(session, is_owed_a_try, now) }
      if event is :reply(tag, reply) {
        a_reply_keeps_the_ladder_sound(session, is_owed_a_try, tag, reply, now)
      }
    }

    had_network = session.has_network
    was_online = session.status is :online
    order = apply(edit session, now, event)
    if was_online and session.status is :down(:stalled) { is_owed_a_try = false }
    if is_owed_a_try and order is some(:send(_, :radio_off | :detach)) { return false }

    if not session.has_network or order is some(:send(_, :attach | :open)) {
      is_owed_a_try = false
    } else if not had_network or session.status is :online {
      is_owed_a_try = true
    }
  }

  true
}

// While a try is owed, nothing that's under way could call for a teardown, even if it fails.
spec fn is_ladder_sound(session: Session, is_owed_a_try: Bool) -> Bool {
  network = session.network
  awaited = session.exchange.awaited?.command
  in_hand = command_in_hand(session)

  session.is_consistent()
    and session.task is not :send(:close | :detach | :radio_off)
    and (network.teardown is none or in_hand is none | some(:sync | :close | :detach | :radio_off))
    and (if in_hand is some(:ask_session | :open) { network.data.failures == 0 })
    and (if awaited is some(:attach | :open) and network.current_try is some(current) {
      current.command == awaited
    })
    and (if session.status is :online { is_owed_a_try })
    and (if is_owed_a_try {
      session.has_network
        and network.teardown is none | some(:stall | :unconfirmed_close)
        and network.data.failures + Int(awaited is some(:attach)) < 3
        and network.session.failures + Int(awaited is some(:open)) < 3
        and (if in_hand is some(:radio_on) { network.search_ends is none })
    })
}

proof fn a_reply_keeps_the_ladder_sound(
  session: Session,
  is_owed_a_try: Bool,
  tag: Tag,
  reply: Reply,
  now: MonotonicTime,
) {
  require is_ladder_sound(session, is_owed_a_try)

  spec next = told_one(session, :message(:reply(tag, reply)), now)

  claim is_ladder_sound(
    next,
    next.has_network and (is_owed_a_try or not session.has_network or next.status is :online),
  ) by {
    cases reply
  }
}

proof fn an_order_keeps_the_ladder_sound(
  session: Session,
  is_owed_a_try: Bool,
  now: MonotonicTime,
) {
  require is_ladder_sound(session, is_owed_a_try)

  claim if advanced(session, now) returns (next, order) {
    is_ladder_sound(
      next,
      is_owed_a_try
        and next.has_network
        and order is not some(:send(_, :attach | :open))
        and not (session.status is :online and next.status is :down(:stalled)),
    )
  }
}

// What has become of the last stall.
type Stall = silent | close_sent | over

// CLOSE is only sent for a request, for a stall with no audio since, or to repeat one that wasn't
// confirmed. And only audio in time, a confirmed CLOSE or a request ends a stall.
pub fn only_a_silent_session_is_closed(
  code: Code?,
  audio_timeout: Duration?,
  history: History,
) -> Bool {
  claim result

  var session = Session.new(code, audio_timeout), stall = Stall.over, has_left = false
  for (now, event) in history {
    invariant session.is_consistent() and is_acting_on(session, stall)
    invariant has_left or not could_leave(session)

    proof {
      if event is :advance { an_order_acts_on_the_stall(session, stall, now) }
      if event is :reply(tag, reply) { a_reply_acts_on_the_stall(session, stall, tag, reply, now) }
    }

    if event is :call | :hang_up | :switch_off { (stall, has_left) = (:over, true) }
    if event is :audio and stall is :silent { stall = :over }
    if answer_in(session, event) == :ok and session.exchange.awaited?.command == :close {
      (stall, has_left) = (:over, false)
    }

    was_online = session.status is :online
    order = apply(edit session, now, event)
    if session.status is :online and stall is not :over { return false }
    if was_online and session.status is :down(:stalled) { stall = :silent }
    if order is some(:send(_, :close)) {
      if stall is :over and not has_left { return false }
      if stall is :silent { stall = :close_sent }
    }

    prove is_acting_on(session, stall)
  }

  true
}

// Whether a session has been left, or one that's found open would be.
spec fn could_leave(session: Session) -> Bool {
  session.link is :left or (command_in_hand(session) == :ask_session and not session.is_on_call())
}

spec fn is_acting_on(session: Session, stall: Stall) -> Bool {
  teardown = session.network.teardown
  awaited = session.exchange.awaited?.command

  session.task is not :send(:close)
    and (stall is :over or (session.task is not :send(_) and session.status is not :online))
    and (stall is :over or (session.request is :call and session.link is :in_use))
    and match stall {
      :silent => teardown == :stall and awaited is none | some(:sync)
      :close_sent => teardown == :unconfirmed_close and awaited is none | some(:sync | :close)
      :over => teardown is not some(:stall | :unconfirmed_close)
        and (awaited != :close or session.link is :left)
    }
}

proof fn a_reply_acts_on_the_stall(
  session: Session,
  stall: Stall,
  tag: Tag,
  reply: Reply,
  now: MonotonicTime,
) {
  require session.is_consistent(), is_acting_on(session, stall)

  spec next = told_one(session, :message(:reply(tag, reply)), now)
  spec is_closed =
    answer_in(session, :reply(tag, reply)) == :ok and session.exchange.awaited?.command == :close

  claim is_acting_on(next, if is_closed { :over } else { stall })

  if stall is :over {
    prove next.network.teardown is not some(:stall | :unconfirmed_close) by { cases reply }
    prove next.task is not :send(:close) by { cases reply }
    prove next.exchange.awaited is none
        or (next.link == session.link and next.exchange.awaited == session.exchange.awaited) by {
      cases reply
    }
  } else {
    prove is_acting_on(next, if is_closed { :over } else { stall }) by { cases reply }
  }
}

proof fn an_order_acts_on_the_stall(session: Session, stall: Stall, now: MonotonicTime) {
  require session.is_consistent(), is_acting_on(session, stall)

  claim if advanced(session, now) returns (next, order) {
    found = if session.status is :online and next.status is :down(:stalled) {
      Stall.silent
    } else {
      stall
    }

    is_closing = order is some(:send(_, :close))
    is_acting_on(next, if is_closing and found is :silent { :close_sent } else { found })
      and (if could_leave(next) or (is_closing and found is :over) { could_leave(session) })
  }
}

fn stops_the_radio(order: Order?) -> Bool {
  order is some(:set_pins(_) | :send(_, :restart | :radio_off))
}

// Any bars that are shown are the latest report. It came after the keeper last found the network
// lost, turned the radio off or started the modem again.
pub fn the_bars_are_never_stale(code: Code?, audio_timeout: Duration?, history: History) -> Bool {
  claim result

  var session = Session.new(code, audio_timeout), fresh: Bars? = none, had_network = false
  for (now, event) in history {
    invariant session.signal is none or session.signal == fresh
    invariant if had_network or session.status is :online {
      session.has_network or session.status is :switched_off
    }

    invariant session.is_consistent()

    answer = answer_in(session, event)
    radio_went_off = answer == :ok and session.exchange.awaited?.command == :radio_off
    order = apply(edit session, now, event)
    is_lost = event is :notice(:network_down | :booted)
      or radio_went_off
      or (had_network
        and answer is some(:network(:searching | :denied | :off) | :sim(:absent | :locked(_))))

    if is_lost or stops_the_radio(order) { (fresh, had_network) = (none, false) }
    if event is :notice(:signal(bars)) { fresh = bars }
    if session.signal is not none and session.signal != fresh { return false }

    had_network = had_network
      or event is :notice(:network_up)
      or answer == :network(:registered)
      or session.status is :online
  }

  true
}

// A report that follows the loss of the network stands for as long as the search goes on.
pub fn a_report_stands_during_a_search(
  edit session: Session,
  bars: Bars,
  start: MonotonicTime,
  history: History,
) -> Bool {
  claim result

  if session.status is :switched_off { return true }
  session.receive_notice(:network_down, start)
  session.receive_notice(:signal(bars), start)
  for (now, event) in history {
    invariant session.signal == bars and not session.has_network

    if event is not :advance | :reply(_, :sim(:ready) | :network(:searching | :denied)) { break }
    if stops_the_radio(apply(edit session, now, event)) { return true }
  }

  session.signal == bars
}

// These claims aren't on the methods, where they would also bind the closures that users pass.
pub fn a_step_ends_without_the_heap(
  edit keeper: Keeper,
  now: MonotonicTime,
  bytes: [u8],
) -> Action {
  claim never allocates
  claim terminates

  _ = keeper.rejected_count()
  keeper.send_audio(bytes, _ => {}) catch _ {}
  keeper.step(now, bytes, _ => {})
}
