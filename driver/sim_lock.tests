fn code(digits: Str) -> Code { Code.parse(digits) else panic("the test's code is valid") }

fn lock_that_has_tried(digits: Str) -> SimLock {
  var lock = SimLock.new(code(digits))
  expect lock.code_to_try(3) == code(digits)
  lock
}

test "a code that worked is used again when the SIM locks again" {
  var lock = lock_that_has_tried("1234")
  lock.note_unlocked()
  expect lock.code_to_try(3) == code("1234")
}

test "a rejected code isn't sent again, even if the SIM gets its tries back" {
  var lock = lock_that_has_tried("1234")
  lock.note_rejected()
  if each(false, true) { lock.note_unlocked() }
  expect lock.code_to_try(each(1, 2, 3)) is none
}

test "with no reply, the count of tries says whether the code was rejected" {
  var lock = lock_that_has_tried("1234")
  expect lock.code_to_try(3) == code("1234")
  expect lock.code_to_try(2) is none and lock.has_rejected(code("1234"))
  expect lock.code_to_try(3) is none
}

test "a SIM that has already lost a try waits for a person" {
  var lock = SimLock.new(code("1234"))
  expect lock.code_to_try(2) is none
  lock.enter(code("1234"))
  expect lock.code_to_try(2) == code("1234")
  expect lock.code_to_try(1) is none
}

test "a person can't enter any code that was rejected" {
  var lock = lock_that_has_tried("1111")
  expect lock.enter(code("2222")) fails :still_trying_another
  lock.note_rejected()
  lock.enter(code("2222"))
  expect lock.code_to_try(2) == code("2222")
  lock.note_rejected()
  expect lock.enter(code(each("1111", "2222"))) fails :already_rejected
}

test "nothing is sent to a blocked SIM" {
  var lock = SimLock.new(none)
  expect lock.code_to_try(3) is none
  lock.enter(code("1234"))
  expect lock.code_to_try(0) is none
}
