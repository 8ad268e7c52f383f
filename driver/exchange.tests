fn at(elapsed: Duration) -> MonotonicTime { MonotonicTime.distant_past() + elapsed }

test "a reply completes its own command, once" {
  var exchange = Exchange.new()
  tag = exchange.start(:ask_sim, at(0s))
  expect exchange.complete(tag + 1) is none
  expect exchange.complete(tag) == :ask_sim
  expect exchange.complete(tag) is none and exchange.expire(at(1h)) is none
}

test "a late reply doesn't complete a repeat of the same command" {
  var exchange = Exchange.new()
  first = exchange.start(:open, at(0s))
  expect exchange.expire(at(30s)) == :open
  second = exchange.start(:open, at(31s))
  expect exchange.complete(first) is none
  expect exchange.complete(second) == :open
}

test "the network gets longer than the modem does" {
  (command, timeout) =
    each((Command.ask_data, 2s), (Command.close, 2s), (Command.attach, 30s), (Command.open, 30s))
  var exchange = Exchange.new()
  _ = exchange.start(command, at(0s))
  expect exchange.expire(at(0s)) is none
  exchange.begin_wait(at(0s))
  expect exchange.expire(at(timeout - 1us)) is none
  expect exchange.expire(at(timeout)) == command
}

test "the modem's time begins at the next step, and the network's doesn't wait for that" {
  (command, deadline) = each((Command.ask_data, 12s), (Command.attach, 30s))
  var exchange = Exchange.new()
  _ = exchange.start(command, at(0s))
  expect exchange.expire(at(10s)) is none
  exchange.begin_wait(at(10s))
  expect exchange.expire(at(deadline - 1us)) is none
  expect exchange.expire(at(deadline)) == command
}
