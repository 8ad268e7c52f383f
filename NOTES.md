# Notes

## Open questions
SPEC.md is a brief, so these were decided here.
- **What does the invented modem speak?** PROTOCOL.md. It repeats a tag in each reply, and can mark the start of a frame with padding that no audio can imitate. A real modem would need other ways to do both.
- **What if the serial line itself loses or changes bytes?** No counted format can always tell. Rules 1 and 2 assume that the program reports its UART's errors. Damage that isn't reported is caught if it breaks a line or a block's ending.
- **Does "never retried" outlast a restart of the box?** Yes. The package stores nothing, so it only sends the configured code to a SIM that has all three tries left. A SIM that has lost a try for any reason waits for a person to enter a code.
- **Does audio go both ways?** SPEC.md only speaks of receiving it, but a guest has to be heard, so the package sends it too.

## Rules that must always hold
1. Audio is never mistaken for a modem message, whatever it spells and however it's split up.
2. A reply that arrives after its timeout never completes a later command.
3. Poor coverage alone never restarts, resets or power cycles the modem.
4. An unlock code that the SIM rejected is never sent again, even if the rejection was lost.
5. The reset pin is only used after asking again and a restart command have failed, and the power is only cut after the reset pin has failed too.
6. A dropped connection comes back by itself once its cause is gone, starting from the stage that was lost.
7. Nothing that arrives on the line can crash the driver or make it use more memory.

## Other rules
- A new keeper switches the modem off for a second and then on, so that nothing is left over from an earlier run. It waits 4 seconds after any start before its first command.
- `ATTACH` and `OPEN` time out after 30 seconds, and other commands after 2. Only the second kind of timeout counts against the modem.
- A reply that's passed to `step` after its deadline still counts if no earlier `step` saw the deadline pass, so a slow program doesn't get a healthy modem reset.
- The modem's faults are silence, `ERROR`, a reply that doesn't fit its command, an unexpected `+BOOT` and damage on the line. The last two don't count while the keeper is waiting to retry.
- A remedy has worked if the modem is healthy 5 minutes later. Until then, three more faults get the next remedy. After a power cycle, the remedies begin again.
- An open session is asked about every 5 seconds, and so is a missing SIM, code or network.
- The wait between network retries starts afresh once a session has worked for 30 seconds.
- A frame that pauses for 500 ms counts as damage. Audio that arrives between damage and the next sync is dropped.
- Audio is played as it arrives, before its block's ending has been checked, and whatever the status is.
- A code that a person enters may use the SIM's last try. It's refused if this keeper has seen it rejected, but a new keeper can't know what an earlier one saw.
- A blocked SIM is only reported. The package doesn't unblock it.
