# Notes

## Open questions
None.

## Rules that must always hold
1. On a line whose damage is reported just where it happened, received audio is never mistaken for a modem message, whatever it spells and however it's split up.
2. A reply that arrives after its timeout never completes a later command.
3. A healthy modem is never restarted, reset or power cycled, except to switch it off. That holds through poor coverage, line errors that are each followed by a clean check, any requests and any time spent inside a step. Nor does a call's wait for coverage bring switching off nearer.
4. An unlock code that the SIM rejected is never sent again, whatever is requested and even if the rejection was lost, so long as the SIM's count of tries or the record shows it. The record holds only rejected codes, and once the status is "switched off" it holds all that were rejected in time on an undamaged line. With or without a record, restarts alone never cost a SIM more than one try.
5. The reset pin is only used after asking again and a restart command have failed, and the power is only cut after the reset pin has failed too, or to switch off.
6. A dropped connection that's still wanted comes back by itself once its cause is gone, starting from the stage that was lost.
7. Nothing that arrives on the line can crash the driver or make it use more memory.
8. The bars shown were reported since the keeper last found the network lost, turned the radio off or started the modem again.
9. A code entered while the SIM is known to be unlocked never costs a try or replaces the code that works.
10. A stalled session whose audio has come back before `CLOSE` was returned isn't closed unless it stalls again or the program leaves it. Audio never calls off or hurries anything that a modem fault has called for.
11. The guest only hears, and is only heard by, the station last asked for, and by none after hanging up or switching off, whatever is late, lost or damaged and reported. That leaves out audio that an earlier keeper left on the line.
12. Switching off cuts the power within 5 seconds, with no remedy meanwhile, and the modem stays off until the program asks otherwise.
13. Calls and hang-ups, however frequent, never hurry, put off or call off a remedy for the modem, the search or attaching.

## Other rules
- A new keeper switches the modem off for a second and then on, so that nothing is left over from an earlier run. After any start, its first command waits for 4 seconds, and for 3 from the next step.
- The reset pin's 200 ms and the second without power count from the time that was passed to `step`, so a slow step shortens them. PROTOCOL.md gives no minimum for either.
- `ATTACH` and `OPEN` time out 30 seconds after the step that returned them, and other commands 2 seconds after the next step. Only the second kind of timeout counts against the modem.
- A reply that's passed to `step` after its deadline still counts if no earlier `step` saw the deadline pass, so a slow program doesn't get a healthy modem reset.
- The modem's faults are silence, `ERROR`, a reply that doesn't fit its command, an unexpected `+BOOT` and damage on the line. The last two don't count while the keeper is waiting to retry.
- Faults are in a row until a check has run to its end, as one that calls for `DETACH` or `RADIO OFF` has, or one whose `OPEN` a request has cancelled with no fault. Damage while the status is attaching, opening or hanging up is taken back, with its effect on later waits, once the next check sends `ATTACH` or `OPEN` with no other fault. It counts until then, so it can still be a third fault.
- A try to attach or open keeps its 30 seconds when its command is sent again after a fault. Damage that interrupts it after those counts as its failure, and the next check follows without the network's wait.
- A remedy has worked if the modem is healthy 5 minutes later. Until then, three more faults get the next remedy. After a power cycle, the remedies begin again.
- A third unexpected `+BOOT` counts if it's at most 5 minutes after the first of the three. Its remedy follows the last one that hadn't yet worked at that first, so that slow crashes still reach the reset pin.
- An open session is asked about every 5 seconds, and so is a missing SIM, code or network.
- Failures to attach or open only count against the network and the attachment that they happened on. A session that has been open takes at least one more failure before either is taken down.
- On the first network after any `RADIO OFF`, a step gets no teardown until 5 minutes 30 seconds after its first try, and is tried as often as usual meanwhile. That ends when the network is lost, or a session has worked or the box has stood by for 30 seconds. A request leaves it in force, and a new station's `OPEN` gets its own time.
- A stall whose audio comes back still counts as a failed try, but the audio shows that the session was open, so a teardown takes another. The status stays stalled until the check has found the session open.
- A search's 10 minutes begin again when the SIM is found missing or locked.
- The wait between network retries starts afresh once a session has worked, or the box has stood by, for 30 seconds.
- Those 30 seconds and the audio timeout count a session's time online. They stand still during a fade or a fault that the session outlives.
- A frame that pauses for 500 ms counts as damage. Audio that arrives between damage and the next sync is dropped.
- Audio is played as it arrives, before its block's ending has been checked, and whatever the status is, unless the keeper has left its station.
- The configured code is only sent to a SIM that has all three tries left. One that has lost a try for any reason waits for a person, whose code may use its last try.
- If the answer to a code is lost, the code counts as rejected if the SIM has since lost a try, and as accepted if the SIM is ready.
- A signal report counts from when the keeper reads it, and one that comes during a search stands while that search goes on, even past a restart of the modem's own whose `+BOOT` is lost in noise. One that's read between `RADIO OFF` and its `OK` is dropped at the `OK`.
- `+NET DOWN` always clears the signal, since the `+NET UP` before it may have been missed. After any sign of a network, so does a reply that it's searching, denied or off, or that the SIM is missing or locked.
- A blocked SIM is only reported. The package doesn't unblock it.
- A session counts as one that may be open from when `OPEN` is sent, or `LINK UP` is read, until `CLOSE` is confirmed or the modem is switched off. So one that was refused or has dropped still gets a `CLOSE` when it's left.
- After a call or a hang-up, `CLOSE` waits for the answer to any command but `OPEN`, for an `ATTACH` that's due, and for any wait that the session didn't begin. A dropped data service's wait isn't the session's.
- A hang-up forgets the session's failures as a call does, along with a `DETACH` or `RADIO OFF` that they had called for.
- After a call, "hanging up" lasts until the next step or trouble, and "standing by" becomes opening at once.
- Switching off first waits for the answer to a code that has been sent, until that times out. It then cuts the power at once if no session may be open, and otherwise when `CLOSE` is confirmed or a remedy falls due. It waits 4 seconds in all at most. That `CLOSE` only waits for one of the modem's own answers, or up to 3 seconds for a modem that's starting or has failed.
- A call or a hang-up that comes before the power is cut calls the cut off. After the cut, the status stays "switched off" until the power is back, and no audio is played until the modem has answered `SYNC`.
- Standing by asks nothing of a session, so it finds no fault in `LINK?` or `OPEN`, and clears none of their errors. Those count again at the next one. An `ERROR` to an `OPEN` that `CLOSE` has overtaken counts when `CLOSE` is confirmed, unless another fault came first.
- A session's failures also lengthen the waits between tries to attach. A call takes out just the sessions' share, and leaves the wait that's under way, the count of tries and the data service's own share.
- A step reads its bytes before it looks at the idle limit, so a box that they put online stays on. A hang-up or an accepted call also counts if it comes after the limit and before that step.
- Calling the station that's already wanted is an accepted call, so it begins the idle count afresh. Entering a code doesn't.
- The time between two steps goes into the idle count, or stays out of it, by the status that the second one finds. So the wait after a refusal counts, even if the coverage goes during it.
