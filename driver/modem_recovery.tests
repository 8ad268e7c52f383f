fn at(elapsed: Duration) -> MonotonicTime { MonotonicTime.distant_past() + elapsed }

fn three_faults(edit recovery: ModemRecovery, now: Duration) -> Response {
  for _ in 0..2 { expect recovery.note_fault(at(now)) is :retry_after(_) }
  recovery.note_fault(at(now))
}

test "a dead modem gets each remedy in turn, with longer and longer waits" {
  var recovery = ModemRecovery.new()
  expected: List<Response> = [
    :retry_after(0s),
    :retry_after(1s),
    :apply(:restart_command),
    :retry_after(2s),
    :retry_after(4s),
    :apply(:reset_pin),
    :retry_after(8s),
    :retry_after(16s),
    :apply(:power_cycle),
    :retry_after(30s),
    :retry_after(30s),
    :apply(:restart_command),
  ]

  for response in expected { expect recovery.note_fault(at(0s)) == response }
}

test "faults that aren't in a row get no remedy" {
  var recovery = ModemRecovery.new()
  for _ in 0..10 {
    expect recovery.note_fault(at(0s)) == :retry_after(0s)
    expect recovery.note_fault(at(0s)) == :retry_after(1s)
    recovery.note_healthy(at(0s))
  }
}

test "a restart only counts as a cure once it has held for five minutes" {
  (healthy_for, next) = each((299s, Remedy.reset_pin), (300s, Remedy.restart_command))
  var recovery = ModemRecovery.new()
  expect three_faults(edit recovery, 0s) == :apply(:restart_command)
  recovery.note_healthy(at(healthy_for))
  expect three_faults(edit recovery, healthy_for) == :apply(next)
}

test "a crash is a third if two others came in the five minutes up to it" {
  (third, is_third) = each((9m, true), (9m + 1us, false))
  var recovery = ModemRecovery.new()
  for time in [0m, 4m, 8m] {
    expect recovery.note_crash(at(time)) == :retry_after(0s)
    recovery.note_healthy(at(time))
  }

  expect (recovery.note_crash(at(third)) == :apply(:restart_command)) == is_third
}
