// What can happen to a keeper, and to its state machine. A law is proved for any list of these.

part of proved

// Each call that can change a keeper.
pub type Call =
  | step(List<u8>)
  | report_line_error
  | enter_code(Text)
  | call(Text, u16)
  | hang_up
  | switch_off

pub type Calls = [(MonotonicTime, Call)]

fn make(edit keeper: Keeper, now: MonotonicTime, call: Call) -> Action {
  match call {
    :step(received) => return keeper.step(now, received, _ => {})
    :report_line_error => keeper.report_line_error(now)
    :enter_code(digits) => keeper.enter_code(digits) catch _ {}
    :call(host, port) => keeper.call(now, host, port) catch _ {}
    :hang_up => keeper.hang_up(now)
    :switch_off => keeper.switch_off(now)
  }

  :nothing
}

fn request_in(call: Call, now: MonotonicTime) -> Request? {
  match call {
    :call(_, _) => :call
    :hang_up => :hang_up
    :switch_off => :switch_off(now)
    else => none
  }
}

// What a call finds on the line, by the data sheet.
spec fn items_in(keeper: Keeper, now: MonotonicTime, call: Call) -> [Item] {
  match call {
    :step(received) => keeper.reading(now, received).items
    :report_line_error => [:damage]
    :enter_code(_) | :call(_, _) | :hang_up | :switch_off => []
  }
}

// Everything that can happen to a session. The times needn't even be in order.
pub type Event =
  | advance
  | reply(Tag, Reply)
  | notice(Notice)
  | audio
  | damage
  | enter_code(Code)
  | call
  | hang_up
  | switch_off

pub type History = [(MonotonicTime, Event)]

fn apply(edit session: Session, now: MonotonicTime, event: Event) -> Order? {
  match event {
    :advance => return session.advance(now)
    :reply(tag, reply) => session.receive_reply(tag, reply, now)
    :notice(notice) => session.receive_notice(notice, now)
    :audio => session.heard_audio(now)
    :damage => session.line_damaged(now)
    :enter_code(code) => session.enter_code(code) catch _ {}
    :call => session.call(now)
    :hang_up => session.hang_up(now)
    :switch_off => session.switch_off(now)
  }

  none
}

// The session after an event, and the order that it gave.
fn applied(take session: Session, now: MonotonicTime, event: Event) -> (Session, Order?) {
  order = apply(edit session, now, event)
  (session, order)
}
