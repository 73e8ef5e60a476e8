# Reviews

## 2027-01-08, at 2cb2070
**No bug was found.**

### What was tried
All but the last ran against the built broker.
- 27,000 random steps against a new minute-by-minute model, on the real clock, with a kill every 300. Every list and preview, 25,772 updates and 6,059 reminders matched, with margins from 0 to 60.
- Four operators racing the same statements and withdrawals, with the broker killed midway, 15 times. Nothing that was confirmed was lost, and no part of a statement showed by itself.
- Odd slots, times, margins and tokens, split lines, strangers, and crowds at a full broker.
- A data file that was cut short, damaged, removed or replaced while in use, and a folder reached through a link.
- 14,000 feeds, which all had an 88-day statement within 2 s, and 300,000 meters. With nearly 2,000 periods, a preview of 10,000 ordinary areas takes 3 s and delays nobody.
- On a simulated clock: a leap day, a clock that's set back, and one that's a month fast.

### For the owner to decide
Each of these was seen, and could hurt a user. None counts as a bug, since it follows the written rules or is the server library's way. The worst is first.

1. **Cancelling a cut from its start leaves no margin.** A cut has been under way for an hour, and the operator announces stage 0 for the whole day. A feed with a margin of 10 gets `REMOVE`, so its pump switches on just as the power surges back. Withdrawing the cut's statement does the same. Only stage 0 "from now" keeps the 10 minutes. Should a cut that has begun always keep its margin?
2. **One `WITHDRAW` under a fast clock erases other announcements.** On 7 January, with the clock a month fast, withdrawing a statement about the 20th got `OK`, and its preview `OK 0`. Once the clock was right, `STAGES` was empty, and a feed got `REMOVE` for that afternoon's cut. An `ANNOUNCE` for the 20th is stopped by `ERR range`, but nothing stops a withdrawal.
3. **A stranger can keep meters out, and staff who are slow to sign in.** With 160 connections, one local client that knew a meter's name took all 144 feeds, and the next subscriber got `BYE full`. Then 40 more clients each sent a byte every 50 ms, and reconnected when dropped. An operator who sent `LOGIN` 0.2 s after connecting got `BYE full` 26 times in 27. One who sent it at once always got in.
4. **A margin can cost a meter its reminder.** A cut is announced 20 minutes ahead. `SUBSCRIBE m 30` gets a `REMIND`, and `SUBSCRIBE m 30 30` only the `ADD`, since its outage has already begun.
5. **An outage that's under way is removed and added again when it's joined to a later one.** A meter that acts on each line would switch on during the cut. README.md warns of this.
6. **A cancellation can be refused at the quota.** With 2,000 periods, stage 0 for the middle day of a three-day period gets `ERR full`.
7. **Lost data can look like no load shedding.** The broker starts, with only a line in its log, if its folder is missing, or if its file was cut short after a kill (8 of 10 statements were gone). The log suggests `DATA_THERE=1` for the first case, which README.md doesn't mention.
8. **The broker starts with a token that can never sign in.** One with spaces gets `ERR args`, and one of 600 bytes `BYE too_long`.

One oddity hurts nobody: a `PING` padded to 512 bytes, with CR LF after it, gets `BYE too_long` on a feed if the LF arrives by itself, and `PONG` otherwise.

### What's called proved
Five slips were planted in a copy, one at a time. Each left all 165 claims proved, and each failed the tests. So these jobs are only tested:
- Keeping a feed's record of what it has sent. With a new `Feed` before each update, no change is ever sent.
- Sending a feed's first list.
- Running a request just once.
- Remembering a withdrawn statement by its name. The claims share `Entry.name` with the code.
- Answering `OUTAGES` for the meter that was named.

## 2027-01-08, again, at 1aa1320
**One bug was found.** This review looked where the one above didn't.

### The bug: strangers who don't read their replies can stop a cancellation
**Input.** Start the built broker with `STET_MEMORY=256M`, which gives it 2,048 connections. This was on 8 January.
1. Staff send `TABLE a` with the slots `06:00-08:30/1`, `14:00-16:30/2` and `22:00-00:30/3` on every day, `METER m a` and `ANNOUNCE 2027-01-09T00:00 2027-01-18T00:00 4`. The operator stays connected.
2. Twenty meters send `SUBSCRIBE m 30`, and read their lists.
3. A local client with no token opens 2,000 connections, 4 ms apart. On each it sends `OUTAGES m` 1,000 times in one write (10 KB), and reads nothing.
4. Two seconds later, the operator sends `ANNOUNCE 2027-01-10T00:00 2027-01-11T00:00 0`.

**The right answer** is `OK`, and an update to each meter. Rule 8 in NOTES.md leaves room for staff however many other clients stay connected, and README.md says that a full broker can still be told of a cancellation. This one isn't even full. README.md's warning about memory is for feeds at the quotas, and here there's one period and an ordinary table.

**What it did,** in 8 runs of 8:
- It reset the operator's connection with no reply.
- It didn't answer the operator's `LOGIN` on new connections for about 50 seconds, until it dropped the crowd for not reading.
- In 4 of the runs it also reset 16 or 17 of the 20 feeds, which got neither the cancellation nor a `BYE`.
- Its log said that tasks were being stopped at the memory limit, and that connections held 131 KB or more on average. Each is allowed 64 KB.

**When it happens.** It needs no special socket options. It also happened with `STET_MEMORY=1G` and a crowd of 8,100. With 200 feeds and a crowd of 1,800, the operator got through within a second, but over half of the feeds were reset, in 5 runs of 5. It didn't happen with one `OUTAGES` on each connection, a crowd of 1,500, seven days announced in place of nine, or 24 GB of memory.

### What else was tried
All but the last ran against the built broker, and none gave a wrong answer.
- Floods of `PING`, `OUTAGES` and `STATEMENTS` from clients that do read. A signed-in operator's cancellation still reached a feed within 0.1 s.
- Brokers with 64 to 256 MB that were full of ordinary feeds, with up to 88 days of cuts or 1,800 periods.
- 14,920 feeds through bulk changes by a supplier, and then a SIGTERM during announcements. Each got `BYE shutdown`.
- 9,400 of the longest statements, through 25 kills and SIGTERMs. None that was confirmed was lost, and the folder was under 8 MB at each stop.
- Writes that really failed and then worked again, a `TABLE` that was cut off in mid-line, and a supplier that closed its sending side early.
- An upgrade from the build at a2aad9b, and going back to it, which is refused with no loss.
- Changes during a preview of 5,000 of the largest tables, and a meter that moved to an area with an identical table, which then changed.
- 21 odd lists of tokens, and the log of a 200-period statement and of 3,000 identical announcements.
- On a simulated clock: a feed with a margin for four days, over the end of a year.

### For the owner to decide
These were seen too, and are in addition to the eight above. The worst is first.

1. **Suppliers can use up the room that's kept for a cancellation.** With 160 connections, 16 signed in as a supplier and stayed idle, and then 144 meters subscribed. The operator's `LOGIN` got `BYE full` every time. With 15 it got `OK`. Should some of the 16 be for operators alone?
2. **A cancellation can get `ERR down` once a supplier's data has filled memory.** With 64 MB, that took about 4,500 tables of 12 slots a day. README.md gives no limit on areas or meters.
3. **At the quotas, running out of memory cuts feeds off with no `BYE`.** README.md says only that the broker "could run out". With 128 MB, 1,008 feeds and 48 slots a day, an 88-day statement got `OK`, and 652 feeds were reset without being told of it.
4. **A clock that's briefly fast uses up a reminder.** At noon on the 7th, the clock showed 07:40 on the 8th for a minute. A feed with a lead of 30 got its `REMIND` for 08:00 then, 20 hours early, and none at the real 07:30.
