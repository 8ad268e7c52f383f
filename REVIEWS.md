# Reviews

## Independent review, January 2027
I read the code and each law against SPEC.md, and built README.md's first example as a user would. Against the simulator, I tried outages that overlap, each timer at its edge, the largest settings, a UART with a send queue, and each gap that README.md and NOTES.md name. I also ran `stet test --for 5m`. I found nothing wrong in the parser, the tags or the record.

### Bugs, all fixed
| Input | What should happen | What happened |
|-|-|-|
| The station's audio stops, and the UART reports an error every 8 seconds | The session is reopened | It was still shown as online after 13 minutes |
| Three attachments fail as coverage fades, and it's back 5 minutes later. Or the SIM is out for 11 minutes, or the network is found just as a search runs out | It attaches | It turned the radio off on the network that it had just found |
| A session opens during the third try and carries audio for 20 seconds, and the station hangs up | It opens the session again | It detached first |
| After refusals, a session works for 10 minutes with a line error every 20 seconds, and drops | It's reopened at once | It waited 30 seconds |
| The simulator is sent a block of 0 or 2,000 bytes | It panics, as for other bad frames | It accepted it, and a huge size overflowed |

### For the owner to decide
Each was seen in a run. The owner has since had 1, 3 and 5 mended, and settled the rest as they stand, so README.md gives those as limits.
1. **A code that's entered while online replaces the one that works.** I entered 5555 on a box that 1234 had unlocked. At the modem's next crash it lost a try and stayed off the air. It could be refused, but that takes a new `CodeRefused` case, which breaks programs that match on all of them.
2. **Audio that's sent can be taken for a command.** The modem crashed unnoticed, and finished starting partway through a block that spelled `UNLOCK 0000`. The SIM lost a try. Real audio is very unlikely to spell that. To rule it out, the modem would have to ignore everything until the box had sent padding.
3. **Line errors are punished harder in poor coverage.** With `ATTACH` unanswered and a reported error every 25 seconds, a modem that answered all else was restarted, reset and power cycled within 5 minutes. Online, each costs only a `SYNC`. Reaching `ATTACH` could count as healthy, but then a modem that fails just there needs a count of its own.
4. **A long send queue restarts a healthy modem.** That took one `send_audio` of 150 KB into a buffered UART. README.md now warns of it. The alternative is for the keeper to pace the audio.
5. **A stalled session is closed even if its audio is back.** After 5 minutes of silence, the guest heard the station for 30 seconds and couldn't answer. Audio could call off the close, but that keeps a session that only trickles.
6. **A rejected code can be sent once more if its rejection was never read.** That took a SIM whose tries were restored elsewhere before the keeper had asked again, or a box that restarted before reading both that answer and the right code's. To close the gap, the program would save each code before it's sent, and a right one whose answer was lost would wait for a person.
7. **Unreported damage can turn audio into a message.** With just a block's header lost, its audio was shown as the signal. Ruling that out takes escaped audio in PROTOCOL.md.
8. **A crash partway through a block plays noise,** up to 1,024 bytes of it. With a slow and noisy start, 12 of 100 such crashes also got a needless `RESTART`, and none got the reset pin. Holding each block until its ending would stop the noise, and would take a buffer and add delay.
9. **Bars from a search outlast a restart whose `+BOOT` is lost.** Two bars were still shown 5 minutes later. Clearing them on any damage would stop that, and would break the rule that a report stands during a search.

### What the claims permit
- A keeper that never gets online, or waits the wrong times, keeps every law. All of the driver's bugs above were in that gap. One new law covers needless teardowns, and generated tests cover the session's clocks.
- The law on coverage says nothing once there has been one line error, which left room for 3. A newer law covers it.
- The law on tries allows one lost try for each call of `enter_code`, however long ago, which left room for 1. A newer law covers it.

## Review of the requests and the idle limit, January 2027
I read the code and the laws against SPEC.md and the last two tickets. Against the simulator, I ran 18,000 random 16-minute stories of requests, outages, line errors and modem faults, about half of them with an idle limit. None played the wrong station, restarted a healthy modem, cut the power early or late, or failed to recover. By hand, I tried short limits, the longest host, mishaps after the limit, a code or its answer at the moment of the cut, and replacing a keeper that's in use.

### Bugs
All three need narrow timing. The owner has since had 1 and 2 mended, and README.md gives 3 as a limit.
1. **Switching off throws away a rejection that does arrive, and the code is sent again.** The SIM's code is 7777, and the configured 1234 has been rejected. Enter 5555, and call `switch_off` just after `UNLOCK 5555` is returned. Pass `#8 WRONG CODE` and its CR LF to the next two steps, 1 ms apart and 11 bytes at most, as at 115,200 baud. A minute later, make a keeper from `record()`, and enter 5555 again.
   - It should be refused as already rejected, as it is in the same run without `switch_off`. Rule 13 says that no request gets a rejected code sent again, and README.md said that a code gets into the record once the SIM has answered `WRONG CODE` in time. The limit on rejections that are never read or saved doesn't fit, since `step` got the whole answer and the latest record was kept.
   - `rejected_count()` stayed at 1. The new keeper sent 5555 again, which blocked the SIM.
2. **Two line errors switch off a call that's only waiting for coverage.** Start with a limit of 10 minutes, a healthy modem and no coverage. At 11:00, report a line error. Report another 50 ms after the next `SYNC`, partway through its padding. Bring the coverage back 10 seconds later.
   - It should get online, as it does in about 5 seconds with one error or no limit. README.md said that such a call is spared "with any damage on the line" until the modem fails, and this one answered everything.
   - It showed "the modem isn't answering", switched off 2 seconds after the second error, and stayed off. So did a box that was waiting for `ATTACH`, and one whose line lost a single command.
3. **A new keeper can play the last keeper's station.** Online with B, report a line error. Just after `SYNC` is returned, replace the keeper with one whose settings name A, and pass it what's still on the line.
   - Nothing of B should be played, by rule 11.
   - It played a block of B's audio. Replaced with no `SYNC` under way, it played none.

### For the owner to decide
Each was seen in a run, with a limit of 10 minutes. The owner has since had 2 mended, and settled the others as they stand.
1. **A box whose program doesn't hang up can still run its battery flat.** This is NOTES.md's open question, and departs from the ticket. After the station ended the interview and refused more sessions, the box was still on 3 hours later, and had sent `OPEN` 351 times. It also stayed on with a silent station, and with no coverage, whether or not it had been online. A refusal shows that the coverage is good, so counting at least that would leave rule 3 alone.
2. **After a long wait for coverage, a call gets no second chance.** After 11 minutes in a cellar, the station's first refusal switched the box off within 50 ms. So did one crash of the modem during the wait, which locked the SIM, though the right code was configured. Stopping the count while a call waits for coverage would give it its retries.
3. **A right code that's entered just before the limit isn't tried.** Entered at 9:57, it was taken, and the box switched off at 10:00 without sending it. It worked at the next call. Entering a code could begin the count afresh, since the guest is plainly there.

### What the claims permit
README.md now gives each of these gaps.
- The law on the record only counts an answer that the keeper is still waiting for, which left room for bug 1.
- The laws on line damage count a command or a reply that the line lost as the modem's fault, which left room for bug 2.
- The law on stations begins with a new keeper and nothing on the line, which left room for bug 3.

## Review of the program around the keeper, January 2027
The last review looked at requests, so this one looked at what a real box's loop does to the keeper. I added the package to a project of my own, and joined it to the simulator by a 115,200 baud line, in milliseconds, with buffers at both ends. I tried overruns, a speaker that blocks, a write that fails, a full send queue, each network delay from 1 to 300 seconds, and README.md's example of saving the record, which works.

I also ran 4,000 random 10-minute stories with steps up to 3 seconds apart and four audio timeouts, half of them with modem faults and overruns. Their `play` never waited, and their overruns were reported just where the bytes were lost. None showed a signal that audio had spelled, cost the SIM a try or failed to recover, and none without faults restarted the modem.

### Bugs
The owner has since had 2 mended, and README.md gives 1 as a limit.
1. **Audio is taken for a message after a reported overrun, if bytes from before the loss are passed after the report.** Online, the station sends a block every 128 ms, of 1,000 bytes of 0x16 and then `+SIGNAL 5` and CR LF. The program is busy for 612 ms, so its 4,096-byte receive buffer fills and drops what follows. It then calls `report_line_error`, passes the buffer to `step`, and carries on.
   - The signal should stay at the modem's 4 bars, by rule 1 and SPEC.md's "whatever they spell". `report_line_error` only asks to be called "before passing on any byte that came after" the error, and it was. A program that just reads an overrun flag may not know where the loss fell.
   - `signal()` became 5, and stayed so once the box was back online. That happened for 63 of the 300 pauses from 600 to 899 ms, and for none when the buffer was passed before the report. It takes audio with long runs of 0x16, so it's unlikely by chance.
2. **With a `play` that waits for the speaker, short fades get a healthy modem restarted, reset and power cycled.** The station sends 64 kbit/s, and `play` returns once no more than 200 ms of audio is left to be heard. Each action is carried out as soon as `step` returns it. Once a minute, the network holds the audio back for 3 seconds, and the modem then sends it at the line's speed, with prompt replies between the blocks.
   - The modem should be left alone, as it is when `play` doesn't wait. SPEC.md says that poor coverage alone never causes a power cycle, and NOTES.md that "a slow program doesn't get a healthy modem reset". README.md does ask for a step every few milliseconds, and here one took 2.8 seconds. But that time was spent inside `step`, and nothing says that `play` mustn't wait.
   - It showed "the modem isn't answering" straight after writing a command, before any modem could have answered. The first fade got `RESTART`, the second the reset pin and the third a power cut. With no fades and an unbuffered speaker, a 2-second pause of the program once a minute did the same.

### For the owner to decide
Each was seen in a run. The owner has since had 2 mended, and README.md gives the rest as limits.
1. **After a slow `OPEN`, the guest hears the station and can't answer.** The session dropped, and `OPEN` then took 35 seconds. The station was played for 27 seconds while `send_audio` would have been refused, since the status wasn't online. With slower networks that lasted up to 58 seconds. Audio could bring the next check forward, as it does after a stall.
2. **A steady network that's very slow may never connect.** After a drop, with `ATTACH` and `OPEN` each taking any time from 181 to 240 seconds, the box was still off the air 2 hours later. At 181 it kept detaching before `OPEN` could finish, and turned the radio off 17 times. Every other delay up to 300 seconds connected. PROTOCOL.md lets those replies take any time, so the tries could get longer, or README.md could give the limit.
3. **One failed write in `send_audio` gets a healthy modem reset.** `write` took a block's header and then failed, as with a full queue, and the program sent no more audio. The modem took the keeper's commands for the rest of the block, `RESTART` included, so the reset pin followed, and the box was off the air for 30 seconds. The function's comment says that all its bytes have to reach the line. README.md doesn't, and nothing says how to recover.
4. **The keeper's own reset can play noise.** With commands lost and the station's audio still coming, the reset pin was pulled partway through a block in 19 of 26 runs, and up to 964 bytes of the modem's starting noise were played. README.md gives that limit only for a crash. Here the keeper knows that the block has ended.
5. **The simulator panics if it finishes starting partway through a command.** With commands sent at the line's speed, that took a `crash` while online and a `boot_time` of 2,137 ms. Its comment says that it panics on a line that isn't a command, but the keeper did nothing wrong. It can stop a user's test that paces the line. PROTOCOL.md doesn't say what a modem does with such a line.

### What the claims permit
README.md doesn't give either gap yet.
- The law on a lost place has the error reported just where the bytes were lost, with none from before it still to come, which left room for bug 1.
- The law on coverage counts a command's 2 seconds from the time that was passed to `step`, however late `step` returns it, which left room for bug 2.
