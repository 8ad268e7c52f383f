// Laws about many calls, which are here only to be proved. Each function makes the real calls, and
// claims that its rule is never broken. The package's users can't import this file.
//
// Each topic has a part in laws/, which cites its rules by their numbers in NOTES.md. A law is
// about a whole Keeper, or about one piece of it, such as the Session, which is its state machine.
// The claims in modem.stet tie the two together. A law that calls `step` passes it a closure that
// keeps the audio or drops it, so none says anything of what a program's own closure does.

part laws/shared/histories, laws/shared/terms, laws/shared/lemmas
part laws/audio, laws/lost_place, laws/late_replies, laws/coverage, laws/codes
part laws/remedies, laws/crashes, laws/persistence, laws/teardowns, laws/stalls
part laws/signal, laws/requests, laws/idle_limit, laws/memory

import ./driver/commands { Code, Command, Host }
import ./driver/deadline { Deadline }
import ./driver/framing { Item, Position, Reading }
import ./driver/idle_timer
import ./driver/listening { advanced, asked, audible, told, told_one }
import ./driver/messages { Bars, Message, Notice, Reply, Tag, Tries, full_tries, max_block_size }
import ./driver/modem_recovery { Remedy }
import ./driver/parser { Parser }
import ./driver/record
import ./driver/session { Order, Pins, Request, Session }
import ./driver/sim_lock { SimLock }
import ./driver/wording
import ./modem { Action, Keeper, Settings, order_in }
