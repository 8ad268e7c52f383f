// The terms that the laws of several topics use.

part of proved

// The replies that PROTOCOL.md allows a working modem, however bad their news is.
table fits(command: Command, reply: Reply) -> Bool {
  :sync or :radio_on or :radio_off or :detach or :close | :ok => true
  :ask_sim     | :sim(_)                    => true
  :unlock(_)   | :ok or :wrong_code         => true
  :ask_network | :network(_)                => true
  :ask_data    | :attached(_)               => true
  :ask_session | :session_open(_)           => true
  :attach      | :ok or :failed             => true
  :open        | :ok or :failed or :refused => true
  _            | _                          => false
}

// Returns the event's reply, if it properly answers the awaited command.
fn answer_in(session: Session, event: Event) -> Reply? {
  :reply(tag, reply) = event else return none
  awaited = try session.exchange.awaited
  if tag == session.exchange.last_tag and fits(awaited.command, reply) { reply } else { none }
}

spec fn is_reply_to(item: Item, tag: Int) -> Bool {
  item is :message(:reply(its_tag, _)) and its_tag == tag
}

// Whether an event shows something wrong with the modem or its line. Coverage can cause the rest.
// A command or a reply that the line loses counts too, since the keeper can't tell it from silence.
fn is_modem_at_fault(session: Session, now: MonotonicTime, event: Event) -> Bool {
  if event is :damage | :notice(:booted) { return true }
  if session.exchange.overtaken?.got_error == true { return true }
  awaited = session.exchange.awaited else return false
  match event {
    :advance => awaited.deadline.time() is some(deadline)
      and now >= deadline
      and awaited.command is not :attach | :open
    :reply(tag, reply) => tag == session.exchange.last_tag and not fits(awaited.command, reply)
    else => false
  }
}

// The command that's due to be sent, or else awaited.
spec fn command_in_hand(session: Session) -> Command? {
  if session.task is :send(command) { command } else { session.exchange.awaited?.command }
}

spec fn is_remedy_due(session: Session) -> Bool {
  session.task is :restart | :hold_reset | :cut_power
}

// Whether a call is wanted, and has been online.
spec fn has_got_through(session: Session) -> Bool {
  session.request is :call and session.has_been_online
}

spec fn knows_if_online(session: Session) -> Bool {
  session.is_consistent() and if session.status is :online { session.has_been_online }
}
