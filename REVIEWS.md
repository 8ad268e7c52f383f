# Reviews

## Independent review, January 2027
I read the code and each law against SPEC.md, and built README.md's first example as a user would. Against the simulator, I tried outages that overlap, each timer at its edge, the largest settings, a UART with a send queue, and each gap that README.md and NOTES.md name. I also ran `stet test --for 5m`. I found nothing wrong in the parser, the tags or the record.

### Bugs, all fixed
| Input | What should happen | What happened |
|-|-|-|
| The station's audio stops, and the UART reports an error every 8 seconds | The session is reopened | It was still shown as online after 13 minutes |
| Three attachments fail as coverage fades, and it's back 5 minutes later. Or the SIM is out for 11 minutes, or the network is found just as a search runs out | It attaches | It turned the radio off on the network that it had just found |
| A session opens during the third try and carries audio for 20 seconds, and the station hangs up | It opens the session again | It detached first |
| After refusals, a session works for 10 minutes with a line error every 20 seconds, and drops | It's reopened at once | It waited 30 seconds |
| The simulator is sent a block of 0 or 2,000 bytes | It panics, as for other bad frames | It accepted it, and a huge size overflowed |

### For the owner to decide
Each was seen in a run. The owner has since had 1, 3 and 5 mended, and settled the rest as they stand, so README.md gives those as limits.
1. **A code that's entered while online replaces the one that works.** I entered 5555 on a box that 1234 had unlocked. At the modem's next crash it lost a try and stayed off the air. It could be refused, but that takes a new `CodeRefused` case, which breaks programs that match on all of them.
2. **Audio that's sent can be taken for a command.** The modem crashed unnoticed, and finished starting partway through a block that spelled `UNLOCK 0000`. The SIM lost a try. Real audio is very unlikely to spell that. To rule it out, the modem would have to ignore everything until the box had sent padding.
3. **Line errors are punished harder in poor coverage.** With `ATTACH` unanswered and a reported error every 25 seconds, a modem that answered all else was restarted, reset and power cycled within 5 minutes. Online, each costs only a `SYNC`. Reaching `ATTACH` could count as healthy, but then a modem that fails just there needs a count of its own.
4. **A long send queue restarts a healthy modem.** That took one `send_audio` of 150 KB into a buffered UART. README.md now warns of it. The alternative is for the keeper to pace the audio.
5. **A stalled session is closed even if its audio is back.** After 5 minutes of silence, the guest heard the station for 30 seconds and couldn't answer. Audio could call off the close, but that keeps a session that only trickles.
6. **A rejected code can be sent once more if its rejection was never read.** That took a SIM whose tries were restored elsewhere before the keeper had asked again, or a box that restarted before reading both that answer and the right code's. To close the gap, the program would save each code before it's sent, and a right one whose answer was lost would wait for a person.
7. **Unreported damage can turn audio into a message.** With just a block's header lost, its audio was shown as the signal. Ruling that out takes escaped audio in PROTOCOL.md.
8. **A crash partway through a block plays noise,** up to 1,024 bytes of it. With a slow and noisy start, 12 of 100 such crashes also got a needless `RESTART`, and none got the reset pin. Holding each block until its ending would stop the noise, and would take a buffer and add delay.
9. **Bars from a search outlast a restart whose `+BOOT` is lost.** Two bars were still shown 5 minutes later. Clearing them on any damage would stop that, and would break the rule that a report stands during a search.

### What the claims permit
- A keeper that never gets online, or waits the wrong times, keeps every law. All of the driver's bugs above were in that gap. One new law covers needless teardowns, and generated tests cover the session's clocks.
- The law on coverage says nothing once there has been one line error, which left room for 3. A newer law covers it.
- The law on tries allows one lost try for each call of `enter_code`, however long ago, which left room for 1. A newer law covers it.
