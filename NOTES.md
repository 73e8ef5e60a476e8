# Notes

## Rules that must always hold
1. Each minute is governed by the newest announcement that covers it and hasn't been withdrawn. Below the quota, a withdrawal takes no stage from a minute that its statement didn't cover, whatever the clock says.
2. My outages are exactly the minutes when my area's table cuts power at the stage in force, less my exemptions. A feed with a margin also keeps the minutes of its cuts that have passed, even if they've since been called off. It adds its own margin before and after each cut, and nothing more. So an open feed never shows the power as on during a cut or within its margin of one, and its margin affects no other connection.
3. My outages never overlap or touch, so one that crosses midnight is a single outage.
4. I'm told every change to my coming outages, and nothing about an outage that stays as it was.
5. I get one reminder for each cut, at my lead time, and never one for a cut that has been cancelled. One that a fast clock sent early is sent again, if the clock is put back to before it was due.
6. Only an operator can announce, withdraw or preview a stage, and only a supplier can change tables, meters and exemptions.
7. What the broker has confirmed survives a crash or a power failure.
8. However many other clients stay connected, there's room for staff to sign in, and half of it is for operators alone. Within README.md's limits, neither suppliers nor clients that don't read can keep an operator's cancellation from my feed.
9. The broker never runs with a token under 16 bytes.
10. Below its quota, an area or meter loses no exempt minute unless a supplier ends that exemption or retires the meter.
11. A feed is never told anything about a meter that was added after its own was retired.
12. A statement or a withdrawal takes effect whole or not at all. No list, update, reminder or restart ever shows part of one.
13. A preview or a retry changes nothing.

## Other rules

### Stages and statements
- "Newest" means the last to be saved. An `ANNOUNCE` that's sent again counts as new, so check `STAGES` before repeating one that may have been saved. So does a statement that's no longer remembered.
- A change of stage takes effect at its own minute, even in the middle of a slot.
- `STAGES` lists what's left of each announced period, without joining neighbors at the same stage.
- A retry is compared by its minutes and stages, not by their spelling, so `24:00` matches the next day's `00:00`.
- Statements have names of their own, which may also be those of meters or areas. A malformed one gets `ERR name`, even from `WITHDRAW`.
- A preview goes by what's saved when it's asked. It reserves nothing, and can't foresee a disk fault.
- Each announcement forgets the stages that are over a week old. Withdrawing a statement brings back those that it forgot, and they count toward the quota. What any other request forgot stays forgotten.

### Tables, meters and exemptions
- A slot belongs to the day on which it starts, and a short month skips the table's last days.
- A `TABLE` with no slots leaves the area without cuts. Areas are never removed.
- A meter's feeds and exemptions go with it when it moves. An area's exemptions outlast its table, and can't be ended for just one meter.
- Exempt minutes that touch count as one exemption, so an `UNEXEMPT` that splits one can go over the quota.

### Feeds
- A meter may have several feeds at once, each with its own lead time and margin.
- A meter that reconnects gets its whole list, and any reminder that's due, even one that it has had.
- An outage that's under way is still a coming one, and is listed from its start. With a margin, that's from the first of the cuts that it joins, even if that cut is over. If it's cut short so that it's already over, it's removed. One that simply ends causes no message.
- The start of an outage that's under way may move, even to a time when the power was on, and that's sent as a change. A new table or a meter's move applies to the past too, and forgetting old stages or exemptions can move the start of an outage that has lasted over a week. None of these takes a past minute from an open feed with a margin (rule 2).
- An outage is changed if it overlaps just one new outage, which overlaps no other old one. Otherwise it's removed and others are added.
- A cut that's already within the lead time when it's announced, or when the meter subscribes, gets its reminder at once. One that has begun gets none.
- A cut gets a new reminder if its start moves, or if it's removed and later restored, but not if only its end moves.
- A subscriber that falls behind gets one update for several changes. Reminders wait until all earlier lines have been handed to the network, and are worked out then. They aren't acknowledged, so one that was already on its way when its cut was cancelled is followed by the removal.
- A feed with a margin keeps what has passed of its last 500 cuts. Older ones go by the saved data, which shows only in the start of an outage that joins more than that.
- What has passed goes by the clock when the feed works out its update. So a feed that's behind keeps a cancelled cut up to the minute that it catches up, and a clock that's set back takes away the kept minutes that are then still to come.
- A margin stops at the ends of the calendar, 1970-01-01T00:00 and 9999-12-31T23:59.

### Connections and staff
- Anyone may follow a meter by name, and so can work out its exemptions.
- Any supplier may change any area or meter, and any operator may override any other. Each announcement and withdrawal is logged once, with its operator's name.
- A connection has only the role that it last signed in with, and takes up that role's room, so an operator who signs in as a supplier can get `BYE full`. A feed counts as a meter, whoever opened it.
- A broker with room for under 32 connections keeps half of them for staff, and half of those, rounded up, for operators. The first time that it turns a client away to keep that room, it says so in its log.
- A client that takes none of what it's being sent for a minute is dropped, with no `BYE`, even if its meter has been retired. One that leaves a line unfinished for 30 seconds gets `BYE idle`, even on a feed.
- A client that sends several commands at once has to stay for the replies. Once one can't be sent, the rest aren't run.
- The message about a short token names its variable and the minimum. It shows no token and no holder's name, since the two may have been swapped.
- Wrong tokens are slowed only for public addresses, and only if they're under 16 bytes.
