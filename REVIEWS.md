# Reviews

## Independent review, January 2027
I read the code and each law against SPEC.md, and built README.md's first example as a user would. Against the simulator, I tried outages that overlap, each timer at its edge, the largest settings, a UART with a send queue, and each gap that README.md and NOTES.md name. I also ran `stet test --for 5m`. I found nothing wrong in the parser, the tags or the record.

### Bugs, all fixed
| Input | What should happen | What happened |
|-|-|-|
| The station's audio stops, and the UART reports an error every 8 seconds | The session is reopened | It was still shown as online after 13 minutes |
| Three attachments fail as coverage fades, and it's back 5 minutes later. Or the SIM is out for 11 minutes, or the network is found just as a search runs out | It attaches | It turned the radio off on the network that it had just found |
| A session opens during the third try and carries audio for 20 seconds, and the station hangs up | It opens the session again | It detached first |
| After refusals, a session works for 10 minutes with a line error every 20 seconds, and drops | It's reopened at once | It waited 30 seconds |
| The simulator is sent a block of 0 or 2,000 bytes | It panics, as for other bad frames | It accepted it, and a huge size overflowed |

### For the owner to decide
Each was seen in a run. The owner has since had 1, 3 and 5 mended, and settled the rest as they stand, so README.md gives those as limits.
1. **A code that's entered while online replaces the one that works.** I entered 5555 on a box that 1234 had unlocked. At the modem's next crash it lost a try and stayed off the air. It could be refused, but that takes a new `CodeRefused` case, which breaks programs that match on all of them.
2. **Audio that's sent can be taken for a command.** The modem crashed unnoticed, and finished starting partway through a block that spelled `UNLOCK 0000`. The SIM lost a try. Real audio is very unlikely to spell that. To rule it out, the modem would have to ignore everything until the box had sent padding.
3. **Line errors are punished harder in poor coverage.** With `ATTACH` unanswered and a reported error every 25 seconds, a modem that answered all else was restarted, reset and power cycled within 5 minutes. Online, each costs only a `SYNC`. Reaching `ATTACH` could count as healthy, but then a modem that fails just there needs a count of its own.
4. **A long send queue restarts a healthy modem.** That took one `send_audio` of 150 KB into a buffered UART. README.md now warns of it. The alternative is for the keeper to pace the audio.
5. **A stalled session is closed even if its audio is back.** After 5 minutes of silence, the guest heard the station for 30 seconds and couldn't answer. Audio could call off the close, but that keeps a session that only trickles.
6. **A rejected code can be sent once more if its rejection was never read.** That took a SIM whose tries were restored elsewhere before the keeper had asked again, or a box that restarted before reading both that answer and the right code's. To close the gap, the program would save each code before it's sent, and a right one whose answer was lost would wait for a person.
7. **Unreported damage can turn audio into a message.** With just a block's header lost, its audio was shown as the signal. Ruling that out takes escaped audio in PROTOCOL.md.
8. **A crash partway through a block plays noise,** up to 1,024 bytes of it. With a slow and noisy start, 12 of 100 such crashes also got a needless `RESTART`, and none got the reset pin. Holding each block until its ending would stop the noise, and would take a buffer and add delay.
9. **Bars from a search outlast a restart whose `+BOOT` is lost.** Two bars were still shown 5 minutes later. Clearing them on any damage would stop that, and would break the rule that a report stands during a search.

### What the claims permit
- A keeper that never gets online, or waits the wrong times, keeps every law. All of the driver's bugs above were in that gap. One new law covers needless teardowns, and generated tests cover the session's clocks.
- The law on coverage says nothing once there has been one line error, which left room for 3. A newer law covers it.
- The law on tries allows one lost try for each call of `enter_code`, however long ago, which left room for 1. A newer law covers it.

## Review of the requests and the idle limit, January 2027
I read the code and the laws against SPEC.md and the last two tickets. Against the simulator, I ran 18,000 random 16-minute stories of requests, outages, line errors and modem faults, about half of them with an idle limit. None played the wrong station, restarted a healthy modem, cut the power early or late, or failed to recover. By hand, I tried short limits, the longest host, mishaps after the limit, a code or its answer at the moment of the cut, and replacing a keeper that's in use.

### Bugs
All three need narrow timing.
1. **Switching off throws away a rejection that does arrive, and the code is sent again.** The SIM's code is 7777, and the configured 1234 has been rejected. Enter 5555, and call `switch_off` just after `UNLOCK 5555` is returned. Pass `#8 WRONG CODE` and its CR LF to the next two steps, 1 ms apart and 11 bytes at most, as at 115,200 baud. A minute later, make a keeper from `record()`, and enter 5555 again.
   - It should be refused as already rejected, as it is in the same run without `switch_off`. Rule 13 says that no request gets a rejected code sent again, and README.md said that a code gets into the record once the SIM has answered `WRONG CODE` in time. The limit on rejections that are never read or saved doesn't fit, since `step` got the whole answer and the latest record was kept.
   - `rejected_count()` stayed at 1. The new keeper sent 5555 again, which blocked the SIM.
2. **Two line errors switch off a call that's only waiting for coverage.** Start with a limit of 10 minutes, a healthy modem and no coverage. At 11:00, report a line error. Report another 50 ms after the next `SYNC`, partway through its padding. Bring the coverage back 10 seconds later.
   - It should get online, as it does in about 5 seconds with one error or no limit. README.md said that such a call is spared "with any damage on the line" until the modem fails, and this one answered everything.
   - It showed "the modem isn't answering", switched off 2 seconds after the second error, and stayed off. So did a box that was waiting for `ATTACH`, and one whose line lost a single command.
3. **A new keeper can play the last keeper's station.** Online with B, report a line error. Just after `SYNC` is returned, replace the keeper with one whose settings name A, and pass it what's still on the line.
   - Nothing of B should be played, by rule 11.
   - It played a block of B's audio. Replaced with no `SYNC` under way, it played none.

### For the owner to decide
Each was seen in a run, with a limit of 10 minutes.
1. **A box whose program doesn't hang up can still run its battery flat.** This is NOTES.md's open question, and departs from the ticket. After the station ended the interview and refused more sessions, the box was still on 3 hours later, and had sent `OPEN` 351 times. It also stayed on with a silent station, and with no coverage, whether or not it had been online. A refusal shows that the coverage is good, so counting at least that would leave rule 3 alone.
2. **After a long wait for coverage, a call gets no second chance.** After 11 minutes in a cellar, the station's first refusal switched the box off within 50 ms. So did one crash of the modem during the wait, which locked the SIM, though the right code was configured. Stopping the count while a call waits for coverage would give it its retries.
3. **A right code that's entered just before the limit isn't tried.** Entered at 9:57, it was taken, and the box switched off at 10:00 without sending it. It worked at the next call. Entering a code could begin the count afresh, since the guest is plainly there.

### What the claims permit
README.md now gives each of these gaps.
- The law on the record only counts an answer that the keeper is still waiting for, which left room for bug 1.
- The laws on line damage count a command or a reply that the line lost as the modem's fault, which left room for bug 2.
- The law on stations begins with a new keeper and nothing on the line, which left room for bug 3.
