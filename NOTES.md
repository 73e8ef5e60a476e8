# Notes

## Open questions
SPEC.md is a brief, so these are decisions that the owner may want to change.
- **Who may follow a meter?** Anyone who knows its name. Outage times are public, but a meter's own exemptions, and so a hint of who its customer is, can be read this way too.
- **Is an exemption for an area or for a meter?** Either. It holds at every stage.
- **Should a meter that reconnects get only what it missed?** It gets its whole list again, and a reminder again if one is due, since the broker can't know what reached it.

## Rules that must always hold
1. The newest announcement governs exactly the minutes that it covers, and no others.
2. My outages are exactly the minutes when my area's table cuts power at the stage in force, less my exemptions.
3. My outages never overlap or touch, so one that crosses midnight is a single outage.
4. I'm told every change to my coming outages, and nothing about an outage that stays as it was.
5. I get one reminder for each cut, at my lead time, and never one for a cut that has been cancelled.
6. Only an operator can announce a stage, and only a supplier can change tables, meters and exemptions.
7. What the broker has confirmed survives a crash or a power failure.
