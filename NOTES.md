# Notes

## Open questions
None.

## Rules that must always hold
1. On a line whose damage is reported just where it happened, received audio is never mistaken for a modem message, whatever it spells and however it's split up.
2. A reply that arrives after its timeout never completes a later command.
3. A healthy modem is never restarted, reset or power cycled, except to switch it off. That holds through poor coverage, line errors that are each followed by a clean check, any requests and any time spent inside a step. Nor does a call's wait for coverage bring switching off nearer.
4. An unlock code that the SIM rejected is never sent again, whatever is requested and even if the rejection was lost, so long as the SIM's count of tries or the record shows it. The record holds only rejected codes, and once the status is "switched off" it holds all that were rejected in time on an undamaged line. With or without a record, restarts alone never cost a SIM more than one try.
5. The reset pin is only used after asking again and a restart command have failed, and the power is only cut after the reset pin has failed too, or to switch off.
6. A dropped connection that's still wanted comes back by itself once its cause is gone, starting from the stage that was lost.
7. Nothing that arrives on the line can crash the driver or make it use more memory.
8. The bars shown were reported since the keeper last found the network lost, turned the radio off or started the modem again.
9. A code entered while the SIM is known to be unlocked never costs a try or replaces the code that works.
10. A stalled session whose audio has come back before `CLOSE` was returned isn't closed unless it stalls again or the program leaves it. Audio never calls off or hurries anything that a modem fault has called for.
11. The guest only hears, and is only heard by, the station last asked for, and by none after hanging up or switching off, whatever is late, lost or damaged and reported. That leaves out audio that an earlier keeper left on the line.
12. Switching off cuts the power within 5 seconds, with no remedy meanwhile, and the modem stays off until the program asks otherwise.
13. Calls and hang-ups, however frequent, never hurry, put off or call off a remedy for the modem, the search or attaching.

## Other rules
### Starting the modem, and its faults
- A new keeper switches the modem off for a second and then on. That second and the reset pin's 200 ms count from the time that was passed to `step`, so a slow step shortens them. After any start, the first command waits for 4 seconds, and for 3 from the next step.
- `ATTACH` and `OPEN` time out 30 seconds after the step that returned them, and other commands 2 seconds after the next step. A reply still counts until a step has seen its deadline pass.
- The modem's faults are silence to a command other than `ATTACH` or `OPEN`, `ERROR`, a reply that doesn't fit, an unexpected `+BOOT` and damage on the line. The last two don't count while the keeper is waiting to retry. A frame that pauses for 500 ms is damage.
- Faults are in a row until a check has run to its end, called for a teardown, or had its `OPEN` canceled by a request. Damage while attaching, opening or hanging up counts only until the next check sends `ATTACH` or `OPEN` with no other fault. Errors from `LINK?` and `OPEN` outlast a standby, and one from an `OPEN` that `CLOSE` overtook counts when `CLOSE` is confirmed, unless another fault came first.
- A remedy has worked if the modem is healthy 5 minutes later, and until then the next one follows it. A third crash's remedy follows the one that stood at the first of the three. The count of crashes begins afresh after any remedy, and the remedies do after a power cycle.

### The network
- An open session, a standby, and a missing SIM, code or network are each asked about every 5 seconds. A search's 10 minutes begin again when the SIM is found missing or locked.
- A try to attach or open keeps its 30 seconds when its command is sent again after a fault. Damage after those counts as its failure, with no wait. Failures only count against the network and the attachment that they happened on, and a session that has been open takes one more before either is taken down.
- On the first network after any `RADIO OFF`, a step gets no teardown until 5 minutes 30 seconds after its first try, and is tried as often as usual meanwhile. A new station's `OPEN` gets its own time.
- The waits start afresh, and that extra time ends, once a session has worked or the box has stood by for 30 seconds. Those 30 seconds and the audio timeout stand still during a fade or a fault that the session outlives.
- Audio that comes back after a stall brings a check at once, and the status stays stalled until that finds the session open. The session gets a fresh audio timeout, and the stall still counts as a failed try.

### Audio, the signal and codes
- Audio is played as it arrives, before its block's ending has been checked, and whatever the status is. It's dropped from damage or switching off until the next sync, and from a request until the old session is closed.
- A signal report counts from when the keeper reads it, and stands through a search that's under way. `+NET DOWN` and the `OK` to `RADIO OFF` always clear it. After any sign of a network, so does a reply that it's searching, denied or off, or that the SIM is missing or locked.
- If the answer to a code is lost, the code counts as rejected if the SIM has since lost a try, and as accepted if the SIM is ready. Once the SIM has accepted another code, the configured one counts as rejected. A blocked SIM is only reported.
- An entered code replaces the configured one, even before the SIM's first answer. It's refused unless it's 4 to 8 digits, and also if it was rejected, another is being tried or the SIM is known to be unlocked, in that order.

### Requests
- A session may be open from when `OPEN` is sent, or `LINK UP` is read, until `CLOSE` is confirmed or the modem is switched off. One that's left gets `CLOSE` until then, even if it was refused, has dropped or is called straight back. That `CLOSE` waits for the answer to any command but `OPEN`, for an `ATTACH` that's due, and for any wait that the session didn't begin.
- A call or a hang-up forgets the session's failures, their share of the waits, and any `DETACH` or `RADIO OFF` that they had called for. A station is the same one only if its spelling and port are.
- A request turns "online" or "opening" into "hanging up", which after a call lasts until the next step or trouble. A call turns "standing by" into "opening" at once.
- Switching off first waits for the answer to a code that has been sent. It then cuts the power at once if no session may be open, and otherwise when `CLOSE` is confirmed or a remedy falls due. That `CLOSE` only waits for one of the modem's own answers, or up to 3 seconds for a modem that's starting or has failed. All of this takes 4 seconds at most.
- A call or a hang-up that comes before the cut calls it off. After it, the status stays "switched off" until the power is back, which takes at least a second. Codes are remembered, and faults, remedies and waits begin afresh.
- The idle count's time between two steps goes by the status that the second one finds. A step reads its bytes before it looks at the limit, so a box that they put online stays on. A hang-up or an accepted call begins the count even before the first step, or between the limit and the next step. Nothing else begins it afresh.
