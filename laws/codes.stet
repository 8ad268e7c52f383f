// Rules 4 and 9: a rejected unlock code is never retried, and a stray one does no harm.

part of proved

pub type BoxRestart = with_record | without_record

// One call of the keeper, and the luck that goes with it. Any reply may be lost or late, since the
// call's bytes are arbitrary.
pub data Turn {
  now: MonotonicTime,
  call: Call,
  command_arrives: Bool,
  // The modem has restarted, or the SIM has been taken out.
  sim_locks: Bool,
  restart: BoxRestart?,
}

// A SIM that follows PROTOCOL.md, and what has been done to it.
pub spec data Card {
  right: Code,
  tries_left: Int,
  is_unlocked: Bool = false,
  // The last command that was written, and the SIM's answer if it got that command.
  asked: (Tag, Command)? = none,
  answer: Reply? = none,

  // The laws follow one code, which may be any.
  watched: Code,
  // Whether the SIM has rejected that code during this run of the box, or this run's record has it.
  has_rejected: Bool = false,
  was_retried: Bool = false,
  // No fewer tries than this may be left.
  floor: Int,
}

spec fn Card.after(self, order: Order?, arrives: Bool) -> Card {
  some(:send(tag, command)) = order else return self
  is_watched = command == :unlock(@watched)
  card = Card {
    ..self,
    asked: (tag, command),
    answer: none,
    was_retried: @was_retried or (is_watched and @has_rejected),
  }

  if not arrives { return card }
  match command {
    :ask_sim => Card {
      ..card,
      answer: :sim(if @is_unlocked { :ready } else { :locked(@tries_left.clamp(0, 3)) }),
    }
    :unlock(_) if @tries_left == 0 => card
    :unlock(code) if code == @right => Card {
      ..card,
      tries_left: 3,
      is_unlocked: true,
      answer: :ok,
    }
    :unlock(_) => Card {
      ..card,
      tries_left: @tries_left - 1,
      answer: :wrong_code,
      has_rejected: @has_rejected or is_watched,
    }
    else => card
  }
}

// Whether an item passes for the SIM's answer to the last command, and isn't. The modem may always
// say ERROR or SIM ABSENT instead.
spec fn Card.is_misquoted_by(self, item: Item) -> Bool {
  :message(:reply(tag, reply)) = item else return false
  (asked_tag, command) = @asked else return false
  tag == asked_tag
    and command is :ask_sim | :unlock(_)
    and reply != @answer
    and reply is not :error | :sim(:absent)
}

// Runs a box against a SIM. Returns the SIM and the box's last record, or none if a keeper
// couldn't be made or the modem misquoted the SIM.
//
// This holds whatever is lost, late, entered or requested, and however often the box or the modem
// restarts. It assumes one SIM that nothing else uses, and that any reply to SIM? or UNLOCK is the
// SIM's true answer, ERROR or SIM ABSENT.
pub fn a_keeper_spares_the_sim(
  settings: Settings,
  right: Code,
  tries_at_start: Tries,
  watched: Code,
  turns: [Turn],
) -> ProofOnly<(Card, [u8])?> {
  // A code that the SIM has rejected is never sent again, even if the rejection was lost.
  claim if result is some((card, _)) { not card.was_retried }

  // The box only ever takes the first of three tries by itself. Any other goes on an entered code.
  claim if result is some((card, _)) {
    card.tries_left >= min(tries_at_start, 2) - turns.count(turn => turn.call is :enter_code(_))
  }

  // The SIM's own code never gets into the record, where it would lock the guest out for good.
  claim if result is some((_, saved)) {
    every codes: List<Code> {
      if record.is_record_of(saved, codes) { not codes.has(right) }
    }
  }

  var keeper = Keeper.new(settings) catch _ { return proof_only(none) }
  spec var card = Card { right, tries_left: tries_at_start, watched, floor: min(tries_at_start, 2) }
  spec var is_misquoted = false
  for at, turn in turns {
    invariant card.right == right and card.watched == watched
    invariant card.floor
      == min(tries_at_start, 2) - turns[..at].count(each => each.call is :enter_code(_))
    invariant is_misquoted or agrees(keeper.session, card)

    spec items = items_in(keeper, turn.now, turn.call)
    spec is_misquoted = is_misquoted or items.any(item => card.is_misquoted_by(item))
    proof if not is_misquoted {
      news_keeps_agreement(keeper.session, card, items, turn.now)
      an_order_keeps_agreement(
        keeper.informed(turn.now, items),
        card,
        turn.now,
        turn.command_arrives,
      )
    }

    action = make(edit keeper, turn.now, turn.call)
    spec card = card.after(order_in(action), turn.command_arrives)
    spec card = Card {
      ..card,
      is_unlocked: card.is_unlocked and not turn.sim_locks,
      floor: card.floor - Int(turn.call is :enter_code(_)),
    }

    prove is_misquoted or agrees(keeper.session, card)

    restart = turn.restart else continue
    saved = keeper.record()
    spec listed = keeper.session.lock.rejected_codes()
    keeper = (if restart is :with_record {
      Keeper.new(settings, saved)
    } else {
      Keeper.new(settings)
    }) catch _ {
      return proof_only(none)
    }

    spec card = Card {
      ..card,
      asked: none,
      has_rejected: restart is :with_record and listed.has(watched),
    }
  }

  saved = keeper.record()
  proof_only(if is_misquoted { none } else { some((card, saved)) })
}

// What a session believes of the SIM is true, or errs on the safe side.
spec fn agrees(session: Session, card: Card) -> Bool {
  lock = session.lock
  is_in_doubt = lock.standing is :in_doubt
  could_send = lock.standing is not :rejected and card.tries_left >= lock.tries_needed

  session.is_consistent()
    and 0 <= card.tries_left <= 3
    and not card.was_retried
    and card.floor <= 2
    and card.tries_left >= card.floor + Int(could_send)
    and not lock.has_rejected(card.right)
    and (if is_in_doubt {
      lock.code is some(code) and if code == card.right { could_send } else { not card.is_unlocked }
    })
    and (if card.has_rejected {
      card.watched != card.right
        and (lock.has_rejected(card.watched)
          or (is_in_doubt and lock.code == card.watched and not could_send))
    })
    and (if session.task is :send(:unlock(_)) { card.tries_left == lock.tries_needed })
    and (if session.exchange.awaited is some(awaited) {
      card.asked == (session.exchange.last_tag, awaited.command)
        and is_answer_safe(lock, card, awaited.command)
    })
}

spec fn is_answer_safe(lock: SimLock, card: Card, command: Command) -> Bool {
  answer = card.answer else return true
  match answer {
    :sim(:ready) => lock.standing is not :in_doubt or lock.code == card.right
    :sim(:locked(tries_left)) => tries_left == card.tries_left and not card.is_unlocked
    :ok => command == :unlock(card.right)
    :wrong_code => command is :unlock(code) and code != card.right
    else => false
  }
}

proof fn news_keeps_agreement(session: Session, card: Card, items: [Item], now: MonotonicTime) {
  require agrees(session, card), not items.any(item => card.is_misquoted_by(item))

  claim agrees(told(session, items, now), card)

  if items.last() is some(last) {
    earlier = items[..items.size - 1]
    news_keeps_agreement(session, card, earlier, now)
    one_item_keeps_agreement(told(session, earlier, now), card, last, now)
  }
}

proof fn one_item_keeps_agreement(session: Session, card: Card, item: Item, now: MonotonicTime) {
  require agrees(session, card), not card.is_misquoted_by(item)

  claim agrees(told_one(session, item, now), card)

  // Taking each reply in turn keeps the search short.
  if item is :message(:reply(_, reply)) {
    prove agrees(told_one(session, item, now), card) by { cases reply }
  }
}

proof fn an_order_keeps_agreement(session: Session, card: Card, now: MonotonicTime, arrives: Bool) {
  require agrees(session, card)

  claim if advanced(session, now) returns (next, order) { agrees(next, card.after(order, arrives)) }
}

// A code that has been sent, and when its answer stops being in time. That's 2 seconds after the
// next step, or after a request to switch off if that's earlier.
spec data SentCode {
  tag: Tag,
  code: Code,
  deadline: MonotonicTime = MonotonicTime.distant_future(),
}

// The code whose answer the modem still owes after an event. This goes by what has passed in each
// direction, and not by what the keeper is waiting for.
spec fn answer_owed(owed: SentCode?, now: MonotonicTime, event: Event, order: Order?) -> SentCode? {
  if order is some(:send(tag, :unlock(code))) { return SentCode { tag, code } }
  sent = try owed
  match event {
    :damage | :notice(:booted) => none
    :reply(tag, _) if tag == sent.tag => none
    :advance if now >= sent.deadline => none
    :advance | :switch_off => SentCode { ..sent, deadline: min(sent.deadline, now + 2s) }
    else => sent
  }
}

// Each rejection that comes in time on an undamaged line gets into the record, whatever is asked
// for meanwhile. The status isn't "switched off" while one may still come. +BOOT or another reply
// to that command ends the wait for it.
pub fn no_timely_rejection_is_lost(
  configured: Code?,
  audio_timeout: Duration?,
  take rejected: List<Code>,
  history: History,
) -> ProofOnly<Bool> {
  claim result

  var session = Session.new(configured, audio_timeout, rejected)
  spec var owed: SentCode? = none
  spec var has_held = true
  for (now, event) in history {
    invariant has_held and listens_for(session, owed)

    proof an_event_keeps_it_listening(session, owed, event, now)
    order = apply(edit session, now, event)
    spec has_held = records_rejection(session, owed, event)
      and (session.status is not :switched_off or answer_owed(owed, now, event, order) is none)
    spec owed = answer_owed(owed, now, event, order)
  }

  proof_only(has_held)
}

spec fn records_rejection(session: Session, owed: SentCode?, event: Event) -> Bool {
  if owed is some(sent) and event == :reply(sent.tag, :wrong_code) {
    session.lock.has_rejected(sent.code)
  }
}

spec fn listens_for(session: Session, owed: SentCode?) -> Bool {
  session.is_consistent()
    and (if session.task is :send(:unlock(_)) { session.status is :unlocking })
    and if owed is some(sent) {
      session.status is :unlocking
        and session.exchange.last_tag == sent.tag
        and session.exchange.awaited is some(awaited)
        and awaited.command == :unlock(sent.code)
        and (awaited.deadline.from_next_step == 2s
          or (awaited.deadline.time() is some(deadline) and deadline >= sent.deadline))
        and if session.request is :switch_off(asked_at) { sent.deadline <= asked_at + 2s }
    }
}

proof fn an_event_keeps_it_listening(
  session: Session,
  owed: SentCode?,
  event: Event,
  now: MonotonicTime,
) {
  require listens_for(session, owed)

  spec holds = if applied(session, now, event) returns (next, order) {
    records_rejection(next, owed, event) and listens_for(next, answer_owed(owed, now, event, order))
  }

  claim holds

  if event is :reply(_, reply) {
    prove holds by { cases reply }
  } else {
    prove holds by { cases event }
  }
}

// Whether an event is the SIM's timely answer that rules a code out. Accepting any other code rules
// out the configured one.
fn rules_out(session: Session, event: Event, code: Code, configured: Code?) -> Bool {
  :reply(tag, reply) = event else return false
  some(:unlock(sent)) = session.exchange.awaited?.command else return false
  if tag != session.exchange.last_tag { return false }
  if sent == code { reply is :wrong_code } else { reply is :ok and code == configured }
}

// Once a code is in the record, or the SIM has ruled it out, it's never sent again. That covers
// each later run of the box that's given the record of the run before. Only an answer that the
// keeper is still waiting for counts as ruling a code out.
pub fn a_rejected_code_is_never_sent(
  code: Code?,
  audio_timeout: Duration?,
  first_record: [Code],
  runs: [List<(MonotonicTime, Event)>],
  watched: Code,
) -> Bool {
  claim result

  var saved = record.encode(first_record), was_rejected = first_record.has(watched)
  spec var listed = first_record
  for history in runs {
    invariant record.is_record_of(saved, listed)
    invariant if was_rejected { listed.has(watched) }

    var session = Session.new(code, audio_timeout, record.decode(saved) else return false)
    for (now, event) in history {
      invariant session.is_consistent()
      invariant if was_rejected { session.lock.has_rejected(watched) }

      was_rejected = was_rejected or rules_out(session, event, watched, code)
      order = apply(edit session, now, event)
      if was_rejected and order is some(:send(_, :unlock(sent))) and sent == watched {
        return false
      }
    }

    rejected = session.lock.rejected_codes()
    saved = record.encode(rejected)
    spec listed = rejected
  }

  true
}

// From when the SIM is found unlocked until it's found locked, each code is refused. At other times
// one is only refused if it was rejected, or if another is being tried. A refusal changes nothing,
// and the only code that's sent is the last one taken at those other times, or the configured one.
pub fn a_stray_code_does_no_harm(
  configured: Code?,
  audio_timeout: Duration?,
  take rejected: List<Code>,
  history: History,
) -> ProofOnly<Bool> {
  claim result

  var session = Session.new(configured, audio_timeout, rejected)
  var wanted = configured, is_unlocked = false
  spec var has_held = true
  for (now, event) in history {
    invariant has_held and session.is_consistent()
    invariant session.lock.code is none or session.lock.code == wanted
    invariant session.lock.is_unlocked == is_unlocked

    if event is :enter_code(code) {
      spec before = session
      is_taken = takes_code(edit session, code)
      spec has_held = (is_taken or identical(session, before))
        and is_taken
          != (is_unlocked or before.lock.has_rejected(code) or before.lock.standing is :in_doubt)

      if is_taken and not is_unlocked { wanted = code }
      continue
    }

    match (session.exchange.awaited?.command, answer_in(session, event)) {
      (_, some(:sim(:ready))) | (some(:unlock(_)), some(:ok)) => is_unlocked = true
      (_, some(:sim(:locked(_)))) => is_unlocked = false
      else => {}
    }

    if apply(edit session, now, event) is some(:send(_, :unlock(sent))) and sent != wanted {
      return proof_only(false)
    }
  }

  proof_only(has_held)
}

fn takes_code(edit session: Session, code: Code) -> Bool {
  session.enter_code(code) catch _ { return false }
  true
}

// What becomes of one check that finds the SIM locked.
pub data Attempt {
  command_arrives: Bool,
  reply_arrives: Bool,
  box_restarts: Bool,
  keeps_record: Bool,
}

// A wrong code costs the SIM one try at most, whatever is lost and however often the box restarts.
pub fn a_wrong_code_costs_one_try(
  take start: SimLock,
  tries_at_start: Tries,
  attempts: [Attempt],
) -> Int {
  claim result >= tries_at_start - 1

  code = start.code
  var lock = start, tries_left = tries_at_start
  for attempt in attempts {
    invariant tries_left == tries_at_start
      or (tries_left == tries_at_start - 1 and tries_left < lock.tries_needed)

    if lock.code_to_try(tries_left) is not none and attempt.command_arrives {
      tries_left -= 1
      if attempt.reply_arrives { lock.note_rejected() }
    }

    if attempt.box_restarts {
      lock = SimLock.new(code, if attempt.keeps_record { lock.rejected_codes() } else { [] })
    }
  }

  tries_left
}

// The SIM's own code never gets into the record, where it would lock the guest out for good. Before
// each attempt, a person may enter a code.
//
// `a_keeper_spares_the_sim` says this of a whole keeper, but says nothing of a run in which
// `Keeper.new` fails. This one has no such exception, and holds of the lock whatever drives it.
pub fn the_right_code_is_never_recorded(
  right: Code,
  configured: Code?,
  tries_at_start: Tries,
  attempts: [(Code?, Attempt)],
) -> Bool {
  claim result

  var lock = SimLock.new(configured), tries_left = tries_at_start
  for (entered, attempt) in attempts {
    invariant not lock.has_rejected(right)
    invariant if lock.standing is :in_doubt and lock.code == right {
      tries_left >= lock.tries_needed
    }

    if entered is some(code) {
      lock.enter(code) catch _ {}
    }

    if lock.code_to_try(tries_left) is some(sent) and attempt.command_arrives {
      tries_left = if sent == right { full_tries } else { tries_left - 1 }
      if attempt.reply_arrives {
        if sent == right { lock.note_unlocked() } else { lock.note_rejected() }
      }
    }

    if attempt.box_restarts {
      lock = SimLock.new(configured, if attempt.keeps_record { lock.rejected_codes() } else { [] })
    }
  }

  not lock.rejected_codes().has(right)
}
