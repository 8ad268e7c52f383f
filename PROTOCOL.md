# The modem
The modem is invented, and this page is its data sheet. It has a serial line of 115,200 baud or more, a power switch and a reset pin.

It starts when it gets power, when the reset pin is released, or on `RESTART`. That takes 1 to 3 seconds, in which it ignores commands and may send noise. It then sends `+BOOT`, with its radio on and its SIM locked, if the SIM has a code.

A connection has five stages, and each needs the one before: the **modem** answers, the **SIM** is unlocked, the modem is registered with the **network**, it's attached to the **data** service, and a **session** with the station is open.

## Commands and replies
A command is `AT#`, a decimal tag, a space, its words and CR LF. The reply repeats the tag:

    AT#7 NET?
    #7 NET SEARCHING

| Command | Replies | What it does |
|-|-|-|
| `SYNC` | `OK` | Sends padding before its reply (see below) |
| `SIM?` | `SIM READY`, `SIM ABSENT`, `SIM LOCKED n` | n is the tries that are left, from 0 to 3 |
| `UNLOCK code` | `OK`, `WRONG CODE` | A wrong code uses up a try, and the right one restores all three. The SIM keeps its count without power |
| `NET?` | `NET UP`, `NET SEARCHING`, `NET DENIED`, `NET OFF` | Says whether the modem is registered. It searches by itself while its radio is on |
| `RADIO ON`, `RADIO OFF` | `OK` | Turning it off drops the network, and leaves the SIM unlocked |
| `DATA?` | `DATA UP`, `DATA DOWN` | Says whether the modem is attached |
| `ATTACH apn` | `OK`, `FAILED` | Attaches to the data service |
| `DETACH` | `OK` | Detaches, and drops the session |
| `LINK?` | `LINK UP`, `LINK DOWN` | Says whether the session is open |
| `OPEN host port` | `OK`, `FAILED`, `REFUSED` | Opens the session. `REFUSED` comes from the station, so the network works |
| `CLOSE` | `OK` | Closes the session, and cancels every `OPEN` that's still waiting. No audio of the closed session follows its `OK` |
| `RESTART` | none | Starts the modem again |

`ATTACH` and `OPEN` wait for the network, so their replies can take any time, or never come. Repeating one doesn't set it back. The modem answers all other commands itself, in order and within a second, whatever the coverage is and even while it waits for the network. Any command gets `ERROR` if the modem has an internal fault.

## Notices
A notice is a line that can come between any two frames.

| Notice | Meaning |
|-|-|
| `+BOOT` | The modem has started |
| `+NET UP`, `+NET DOWN` | It has registered, or has lost the network |
| `+DATA DOWN` | The network has detached it |
| `+LINK DOWN` | The session has dropped |
| `+SIGNAL n` | The signal has n bars, from 0 to 5 |

## Audio
The modem sends a block of audio as the line `+AUDIO n`, then exactly n bytes, and then CR LF. A block has 1 to 1,024 bytes, of any value.

The box sends one in the same way, under the line `AT+AUDIO n`. That has no tag and no reply, and the modem drops any block that it can't send, so audio never holds up a command.

## Finding the start of a frame
A frame is a reply, a notice or a block, and frames never overlap. The modem sends no other lines. So after a line that isn't on this page, or a block with the wrong ending, a receiver can't know whether the next byte is audio.

`SYNC` settles that. The modem sends 1,025 bytes of padding (0x16) between two frames. That run is longer than any block, and blocks have text between them, so no audio can imitate it. The first byte after the padding starts a frame.
