// What the tests in session/ share. Each of those is beside the part that it's about.

// Plays the modem's side of a conversation.
type Script { session: Session, now: MonotonicTime = MonotonicTime.distant_past() }

fn code() -> Code { Code.parse("1234") else panic("the test's code is valid") }

// Waits for the next order, and returns it with how long that took.
fn Script.next_order(edit self) -> (Duration, Order) {
  start = @now
  loop {
    if @session.advance(@now) is some(order) { return (@now - start, order) }
    @now += 100ms
  }
}

// Expects a command after exactly this delay, and returns its tag.
fn Script.expect_command(edit self, command: Command, delay: Duration = 0s) -> Tag {
  (waited, order) = @next_order()
  expect order is :send(_, sent) and sent == command and waited == delay
  @session.exchange.last_tag
}

fn Script.answer(edit self, command: Command, reply: Reply, delay: Duration = 0s) {
  tag = @expect_command(command, delay)
  @session.receive_reply(tag, reply, @now)
}

fn Script.expect_pins(edit self, power: Bool, reset: Bool, delay: Duration) {
  expect @next_order() == (delay, :set_pins(Pins { power, reset }))
}

fn Script.confirm_registered(edit self, delay: Duration = 0s) {
  @answer(:ask_sim, :sim(:ready), delay)
  @answer(:ask_network, :network(:registered))
}

fn Script.find_data_missing(edit self, delay: Duration) {
  @confirm_registered(delay)
  @answer(:ask_data, :attached(false))
}

fn Script.find_session_missing(edit self, delay: Duration) {
  @confirm_registered(delay)
  @answer(:ask_data, :attached(true))
  @answer(:ask_session, :session_open(false))
}

fn Script.sync_and_find_data_missing(edit self, delay: Duration) {
  @answer(:sync, :ok, delay)
  @find_data_missing(0s)
}

fn Script.fail_to_open(edit self, delays: [Duration]) {
  for delay in delays {
    @find_session_missing(delay)
    @answer(:open, :failed)
  }
}

fn Script.reopen(edit self, delay: Duration = 0s) {
  @find_session_missing(delay)
  @answer(:open, :ok)
}

// Damages the line once the command has been awaited for this long.
fn Script.damage_during(edit self, command: Command, after: Duration = 0s) {
  _ = @expect_command(command)
  @now += after
  @session.line_damaged(@now)
}

fn powered_up(audio_timeout: Duration? = none) -> Script {
  var script = Script { session: Session.new(code(), audio_timeout) }
  script.expect_pins(power: false, reset: false, delay: 0s)
  script.expect_pins(power: true, reset: false, delay: 1s)
  script.answer(:sync, :ok, 4s)
  script
}

fn online(audio_timeout: Duration? = none) -> Script {
  var script = powered_up(audio_timeout)
  script.reopen()
  script
}
