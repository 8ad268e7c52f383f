# Notes

## Open questions
SPEC.md is a brief, so these were decided here.
- **What does the invented modem speak?** PROTOCOL.md. It repeats a tag in each reply, and can mark the start of a frame with padding that no audio can imitate. A real modem would need other ways to do both.
- **What if the serial line itself loses or changes bytes?** No counted format can always tell. Rules 1 and 2 assume that the program reports its UART's errors. Damage that isn't reported is caught if it breaks a line or a block's ending.
- **Does "never retried" outlast a restart of the box?** Yes. The package stores nothing, so it only sends the configured code to a SIM that has all three tries left. A SIM that has lost a try for any reason waits for a person to enter a code.
- **Does audio go both ways?** SPEC.md only speaks of receiving it, but a guest has to be heard, so the package sends it too.

## Rules that must always hold
1. Audio is never mistaken for a modem message, whatever it spells and however it's split up.
2. A reply that arrives after its timeout never completes a later command.
3. Poor coverage alone never restarts, resets or power cycles the modem.
4. An unlock code that the SIM rejected is never sent again, even if the rejection was lost.
5. The reset pin is only used after asking again and a restart command have failed, and the power is only cut after the reset pin has failed too.
6. A dropped connection comes back by itself once its cause is gone, starting from the stage that was lost.
7. Nothing that arrives on the line can crash the driver or make it use more memory.
