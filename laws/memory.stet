// Part of rule 7, of a Keeper: a step ends, and allocates nothing. The `must` line in modem.stet
// rules out panics.

part of proved

// These claims aren't on the methods, where they would also bind the closures that users pass.
pub fn a_step_ends_without_the_heap(
  edit keeper: Keeper,
  now: MonotonicTime,
  bytes: [u8],
) -> Action {
  claim never allocates
  claim terminates

  _ = keeper.rejected_count()
  keeper.send_audio(bytes, _ => {}) catch _ {}
  keeper.step(now, bytes, _ => {})
}
