# Notes

## Open questions
None.

## Rules that must always hold
1. A load that has expired, or would expire before it could be emptied, is never cleared to
   discharge, even by a pass or a call.
2. Two trucks are never on one pump, whatever is repeated, sent out of turn, reconnected, passed or
   called.
3. No load is counted twice.
4. Trucks reach the pump in order. A load gets it ahead of an earlier usable one only if the site
   called it, or if the earlier one hasn't arrived and the pour's patience allows it.
5. In a pour with patience, after its first DONE, a running pump never stands free with a usable
   truck waiting once the patience has run out or the warning is `near`.
6. While a pump is stopped, silent or halted, no truck is cleared to discharge into it, even by a pass
   or a call. After the site's STOP, that lasts until the site has released it and the pump has then
   resumed.
7. No truck stays cleared beyond the silence limit once its pump has stopped or gone quiet.
8. Everyone is warned before the cold joint deadline, unless a shorter bond time puts it at or before
   the present.
9. Once that deadline has passed, the pour doesn't resume until the site overrides it. A longer bond
   time is no substitute, even after a mistyped BOND.
10. Concrete that goes in after the pump stopped running never postpones the deadline while that pump
    is held.
11. Once the bond time is shortened, no truck is cleared beyond the earlier deadline. A repeated or
    late BOND or OPEN never moves the deadline again, or undoes a later change.
12. A server whose date has visibly gone back during a pour's outage clears nobody.
13. Hanging up never takes back a STOP that reached the server, within README.md's limit on waiting
    lines.
14. No one client's connections can keep another from signing in.

## Other rules
These are the ones that neither SPEC.md nor README.md gives.

### Loads
- A load is rejected as soon as it couldn't be emptied before the second in which it expires, wherever
  it is. One that's discharging is judged by the pump's latest report, so it may be rejected partway if
  it has less time to spare than the gap between reports. A rejection is final.
- A rejected or emptied load keeps the pump, and its truck can't book another, until the DONE.
- A DONE may be for less than the truck carried, but not for less than was already reported, and its
  total can't be corrected. A load that placed nothing isn't among the pour's `loads`.
- No truck has a quota of its own, so one that books and cancels in a loop can use up the million loads.

### Passes and calls
- Any DONE that frees the pump starts the patience, even the site's or one that placed nothing. A
  repeat doesn't restart it.
- On the real clock, a pass that falls due with time is made when that time is saved, usually within a
  second. So a `near` warning can come just before it.
- A load that's rejected in the second when a later one gets the pump isn't counted as passed by it.
- A call can't be taken back, short of canceling the load.

### Holds and deadlines
- Loads that are mixed, depart or arrive during a hold are still recorded.
- A hold for a silence or a cold joint shows at once, but gets its number only when it's saved,
  usually within a second. Until then the POUR line has the old number, and a RESUME of that is
  refused. If a slow save shows that the pump spoke in time after all, or that a longer bond time came
  before the deadline, the hold is withdrawn.
- A pump that speaks again after a silence is still held, and shows as `stopped`.
- A halt can be lifted while the pour shows `cold`, and a halted pour with no loads can be finished.
- A trickle that's only reported after the pump has resumed moves the deadline, even if the pump has
  stopped again, since only the current hold is judged.
- In a cold pour, a BOND moves the deadline if that leaves it at or before the present, and the
  OVERRIDE then has to quote the new one. If a longer time left the deadline where it was, a shorter
  one takes back those seconds before it moves the deadline.
- A new pour knows nothing of an earlier one's surface, even on the same pump.

### Replies
- A command that's only for the site gets `ERR denied` from anyone else, even if its pour is missing or
  finished.
- A repeat doesn't always get the first reply. An OVERRIDE gets `ERR stale`. A DEPART, ARRIVE, PUMPED or
  CALL gets `ERR ended` once its load has left, as does a BOND once its pour is finished. A DONE still
  gets `OK` then, but isn't a sign of life for the pump's next pour.
- A repeated STOP gives the hold a new number, and the site's halts the pour again, even after a
  RELEASE.
- `SHOW LOAD` gives one line, so a `do=discharge` in it isn't withdrawn by a later STOP, unless it went
  to the load's truck, its pump or the site.

### Connections and the disk
- A new connection's lines may overtake what the same client's earlier one left waiting.
- A connection that has closed its sending side, and is only owed replies, is replaced ahead of an
  earlier one. One whose client has stopped reading may be closed without its `BYE replaced`.
- A STOP or a BOND does nothing until it's saved. While the disk is failing, even a STOP gets
  `ERR down` and no new truck is cleared, but warnings and holds for a silence or a cold joint still go
  out.
- After a STOP's `ERR down`, the pump's signs of life count for nothing until a STOP or a later RESUME is
  saved, or the server restarts.
- While a pump has lines waiting, what it sends on any connection counts from when the oldest arrived.
  A RESUME that has waited for the whole silence limit gets `OK`, and the pump is at once silent again,
  under a new number.

### Restarts
- If the date has gone back by 5 seconds or less, or between pours, the time carries on from the last
  that was saved. During a pour, an outage counts in full even if the server's time was ahead.
- Data from earlier builds lacks some facts. A hold from before there were halts isn't a halt, whoever
  began it. In a hold that was saved without the second when the pump stopped, no report moves the
  deadline. Data with no date is taken to have been saved at its own time, less any lead that the clock
  had over the date.
