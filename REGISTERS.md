# The trace unit

On each bus access, the eight comparators give eight output bits. The current state's table turns those and the access's kind into an action.

| Code | Action | What the unit does |
|-|-|-|
| 0 | ignore | Nothing. |
| 1 | count | If the state has a counter with hits still to go, it counts one. Otherwise it fires if the state has FIRE, or else goes to NEXT. |
| 2 | recount | Goes to the state's RECOUNT. |
| 3 | reset | Goes to state 0. |

The unit starts in state 0. Every move to a state, even the same one, starts the counters again.

The buffer holds the last 256 accesses that it has recorded, each with its position in the night. It records an access unless the SKIP bit for its kind and the comparators' outputs is set. It always records the trigger, and if FILTER has ENDS, it ignores SKIP from then on. It stops when it has recorded AFTER accesses past the trigger. An access that isn't recorded still has its action.

Re-arming changes no register. The unit forgets its trigger and goes to state 0, and positions go on. The buffer then holds the night's last 256 accesses whose SKIP bit is clear, including any that came while it had stopped.

Registers have 32 bits, and those that aren't listed are reserved. Offsets are in bytes.

| Offset | Register | Bits |
|-|-|-|
| 0x000 | CLEAR | Writing 1 sets every register to zero. |
| 0x004 | AFTER | 7:0, the accesses to record after the trigger |
| 0x008 | FILTER | 0 ENDS |
| 0x010 + 4n | COUNTER[n], for n below 2 | 15:0, the hits to wait for, less one |
| 0x020 + 4n | STATE[n], for n below 8 | 2:0 NEXT, 6:4 RECOUNT, 8 which counter, 9 whether it has one, 12 FIRE |
| 0x040 + 4n | SOURCE[n], for n below 8 | 0 switches comparator n on, and 1 has it watch the data in place of the address |
| 0x060 + 4n | MASK[n] | The bits that comparator n looks at |
| 0x080 + 4n | VALUE[n] | Output bit n is set if the masked word equals this. |
| 0x100 + 32 × kind + 4n | SKIP[kind][n], for n below 8 | Thirty-two bits, lowest first, for the outputs from 32n to 32n + 31 |
| 0x200 + 192 × state + 64 × kind + 4n | ACTION[state][kind][n], for n below 16 | Sixteen actions of two bits, lowest first, for the outputs from 16n to 16n + 15 |

The kinds are 0 for a read, 1 for a write and 2 for a fetch.
