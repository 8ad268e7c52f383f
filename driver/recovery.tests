fn at(elapsed: Duration) -> MonotonicTime { MonotonicTime.distant_past() + elapsed }

fn three_faults(edit recovery: ModemRecovery, now: Duration) -> Response {
  for _ in 0..2 { expect recovery.note_fault(at(now)) is :retry_after(_) }
  recovery.note_fault(at(now))
}

test "a dead modem gets each remedy in turn, with longer and longer waits" {
  var recovery = ModemRecovery.new()
  expected: List<Response> = [
    :retry_after(0s),
    :retry_after(1s),
    :apply(:restart_command),
    :retry_after(2s),
    :retry_after(4s),
    :apply(:reset_pin),
    :retry_after(8s),
    :retry_after(16s),
    :apply(:power_cycle),
    :retry_after(30s),
    :retry_after(30s),
    :apply(:restart_command),
  ]

  for response in expected { expect recovery.note_fault(at(0s)) == response }
}

test "faults that aren't in a row get no remedy" {
  var recovery = ModemRecovery.new()
  for _ in 0..10 {
    expect recovery.note_fault(at(0s)) == :retry_after(0s)
    expect recovery.note_fault(at(0s)) == :retry_after(1s)
    recovery.note_healthy(at(0s))
  }
}

test "a restart only counts as a cure once it has held for five minutes" {
  (healthy_for, next) = each((299s, Remedy.reset_pin), (300s, Remedy.restart_command))
  var recovery = ModemRecovery.new()
  expect three_faults(edit recovery, 0s) == :apply(:restart_command)
  recovery.note_healthy(at(healthy_for))
  expect three_faults(edit recovery, healthy_for) == :apply(next)
}

test "a crash is a third if two others came in the five minutes up to it" {
  (third, is_third) = each((9m, true), (9m + 1us, false))
  var recovery = ModemRecovery.new()
  for time in [0m, 4m, 8m] {
    expect recovery.note_crash(at(time)) == :retry_after(0s)
    recovery.note_healthy(at(time))
  }

  expect (recovery.note_crash(at(third)) == :apply(:restart_command)) == is_third
}

test "every third failure to open takes down a lower stage" {
  var recovery = NetworkRecovery.new()
  expected: List<(Duration, Teardown?)> = [
    (0s, none),
    (1s, none),
    (2s, :data),
    (4s, none),
    (8s, none),
    (16s, :radio),
    (30s, none),
    (30s, none),
    (30s, :data),
  ]

  for (delay, teardown) in expected {
    expect recovery.note_open_failed() == delay and recovery.teardown is none
    recovery.note_session_missing(at(0s))
    expect recovery.teardown == teardown
    recovery.note_torn_down()
  }
}

test "three failures to attach take down the radio, unless it attached after all" {
  var recovery = NetworkRecovery.new()
  for _ in 0..3 { _ = recovery.note_attach_failed() }
  has_attached = each(false, true)
  if has_attached { recovery.note_attached() }
  recovery.note_data_missing(at(0s))
  expect recovery.teardown == if has_attached { none } else { :radio }
}

test "other setbacks take nothing down" {
  var recovery = NetworkRecovery.new()
  for _ in 0..20 { _ = recovery.note_setback() }
  recovery.note_session_missing(at(0s))
  expect recovery.note_setback() == 30s and recovery.teardown is none
}

test "a search starts afresh after ten minutes without a network" {
  var recovery = NetworkRecovery.new()
  recovery.note_unregistered(at(0m))
  recovery.note_search_over()
  recovery.note_unregistered(at(5m))
  recovery.note_unregistered(at(14m))
  expect recovery.teardown is none
  recovery.note_unregistered(at(15m))
  expect recovery.teardown == :radio
}
