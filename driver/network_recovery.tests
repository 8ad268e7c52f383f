fn at(elapsed: Duration) -> MonotonicTime { MonotonicTime.distant_past() + elapsed }

test "every third failure to open takes down a lower stage" {
  var recovery = NetworkRecovery.new()
  expected: List<(Duration, Teardown?)> = [
    (0s, none),
    (1s, none),
    (2s, :failed_sessions),
    (4s, none),
    (8s, none),
    (16s, :failed_sessions_after_detach),
    (30s, none),
    (30s, none),
    (30s, :failed_sessions),
  ]

  for (delay, teardown) in expected {
    expect recovery.note_session_failed() == delay and recovery.teardown is none
    recovery.note_session_missing(at(0s))
    expect recovery.teardown == teardown
    recovery.note_torn_down()
  }
}

test "three failures to attach take down the radio, unless it attached after all" {
  var recovery = NetworkRecovery.new()
  for _ in 0..3 { _ = recovery.note_attach_failed() }
  has_attached = each(false, true)
  if has_attached { recovery.note_attached() }
  recovery.note_data_missing(at(0s))
  expect recovery.teardown == if has_attached { none } else { :failed_attaching }
}

test "other setbacks take nothing down" {
  var recovery = NetworkRecovery.new()
  for _ in 0..20 { _ = recovery.note_session_setback() }
  recovery.note_session_missing(at(0s))
  expect recovery.note_session_setback() == 30s and recovery.teardown is none
}

test "a search starts afresh after ten minutes without a network" {
  var recovery = NetworkRecovery.new()
  recovery.note_unregistered(at(0m))
  recovery.note_search_over()
  recovery.note_unregistered(at(5m))
  recovery.note_unregistered(at(14m))
  expect recovery.teardown is none
  recovery.note_unregistered(at(15m))
  expect recovery.teardown == :long_search
}
