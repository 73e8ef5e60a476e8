# Reviews

## 2027-01-08, at 2cb2070
**No bug was found.**

### What was tried
All but the last ran against the built broker.
- 27,000 random steps against a new minute-by-minute model, on the real clock, with a kill every 300. Every list and preview, 25,772 updates and 6,059 reminders matched, with margins from 0 to 60.
- Four operators racing the same statements and withdrawals, with the broker killed midway, 15 times. Nothing that was confirmed was lost, and no part of a statement showed by itself.
- Odd slots, times, margins and tokens, split lines, strangers, and crowds at a full broker.
- A data file that was cut short, damaged, removed or replaced while in use, and a folder reached through a link.
- 14,000 feeds, which all had an 88-day statement within 2 s, and 300,000 meters. With nearly 2,000 periods, a preview of 10,000 ordinary areas takes 3 s and delays nobody.
- On a simulated clock: a leap day, a clock that's set back, and one that's a month fast.

### For the owner to decide
Each of these was seen, and could hurt a user. None counts as a bug, since it follows the written rules or is the server library's way. The worst is first.

1. **Cancelling a cut from its start leaves no margin.** A cut has been under way for an hour, and the operator announces stage 0 for the whole day. A feed with a margin of 10 gets `REMOVE`, so its pump switches on just as the power surges back. Withdrawing the cut's statement does the same. Only stage 0 "from now" keeps the 10 minutes. Should a cut that has begun always keep its margin?
2. **One `WITHDRAW` under a fast clock erases other announcements.** On 7 January, with the clock a month fast, withdrawing a statement about the 20th got `OK`, and its preview `OK 0`. Once the clock was right, `STAGES` was empty, and a feed got `REMOVE` for that afternoon's cut. An `ANNOUNCE` for the 20th is stopped by `ERR range`, but nothing stops a withdrawal.
3. **A stranger can keep meters out, and staff who are slow to sign in.** With 160 connections, one local client that knew a meter's name took all 144 feeds, and the next subscriber got `BYE full`. Then 40 more clients each sent a byte every 50 ms, and reconnected when dropped. An operator who sent `LOGIN` 0.2 s after connecting got `BYE full` 26 times in 27. One who sent it at once always got in.
4. **A margin can cost a meter its reminder.** A cut is announced 20 minutes ahead. `SUBSCRIBE m 30` gets a `REMIND`, and `SUBSCRIBE m 30 30` only the `ADD`, since its outage has already begun.
5. **An outage that's under way is removed and added again when it's joined to a later one.** A meter that acts on each line would switch on during the cut. README.md warns of this.
6. **A cancellation can be refused at the quota.** With 2,000 periods, stage 0 for the middle day of a three-day period gets `ERR full`.
7. **Lost data can look like no load shedding.** The broker starts, with only a line in its log, if its folder is missing, or if its file was cut short after a kill (8 of 10 statements were gone). The log suggests `DATA_THERE=1` for the first case, which README.md doesn't mention.
8. **The broker starts with a token that can never sign in.** One with spaces gets `ERR args`, and one of 600 bytes `BYE too_long`.

One oddity hurts nobody: a `PING` padded to 512 bytes, with CR LF after it, gets `BYE too_long` on a feed if the LF arrives by itself, and `PONG` otherwise.

### What's called proved
Five slips were planted in a copy, one at a time. Each left all 165 claims proved, and each failed the tests. So these jobs are only tested:
- Keeping a feed's record of what it has sent. With a new `Feed` before each update, no change is ever sent.
- Sending a feed's first list.
- Running a request just once.
- Remembering a withdrawn statement by its name. The claims share `Entry.name` with the code.
- Answering `OUTAGES` for the meter that was named.
