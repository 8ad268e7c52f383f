// The lemmas that the laws of several topics use.

part of proved

proof fn news_starts_no_command(session: Session, items: [Item], now: MonotonicTime) {
  spec after = told(session, items, now).exchange

  claim after.last_tag == session.exchange.last_tag
  claim after.awaited is none or after.awaited == session.exchange.awaited
  claim after.overtaken is none or after.overtaken?.tag == session.exchange.overtaken?.tag

  if items.last() is some(last) {
    earlier = items[..items.size - 1]
    news_starts_no_command(session, earlier, now)
    one_item_starts_no_command(told(session, earlier, now), last, now)
  }
}

proof fn one_item_starts_no_command(session: Session, item: Item, now: MonotonicTime) {
  spec after = told_one(session, item, now).exchange

  claim after.last_tag == session.exchange.last_tag
  claim after.awaited is none or after.awaited == session.exchange.awaited
  claim after.overtaken is none or after.overtaken?.tag == session.exchange.overtaken?.tag
}

spec fn keeps_the_request(session: Session, next: Session) -> Bool {
  next.request == session.request
    and (if session.has_been_online { next.has_been_online })
    and (if knows_if_online(session) { knows_if_online(next) })
}

proof fn news_keeps_the_request(session: Session, items: [Item], now: MonotonicTime) {
  claim keeps_the_request(session, told(session, items, now))

  if items.last() is some(last) {
    earlier = items[..items.size - 1]
    news_keeps_the_request(session, earlier, now)
    one_item_keeps_the_request(told(session, earlier, now), last, now)
  }
}

proof fn one_item_keeps_the_request(session: Session, item: Item, now: MonotonicTime) {
  claim keeps_the_request(session, told_one(session, item, now))

  if item is :message(:reply(_, reply)) {
    prove keeps_the_request(session, told_one(session, item, now)) by { cases reply }
  }
}

proof fn an_order_keeps_the_request(session: Session, now: MonotonicTime) {
  claim if advanced(session, now) returns (next, _) { keeps_the_request(session, next) }
}
