# Notes

## Open questions
None.

## Rules that must always hold
1. A load that has expired, or would expire before it could be emptied, is never cleared to
   discharge.
2. Two trucks are never on one pump, whatever is repeated, sent out of turn or reconnected.
3. No load is counted twice.
4. Trucks reach the pump in order. A load gets it ahead of an earlier usable one only if the site
   called it, or if the earlier one hasn't arrived and the pour's patience allows it.
5. While a pump is stopped, silent or halted, no truck is cleared to discharge into it.
6. Everyone is warned before the cold joint deadline, unless a shorter bond time puts it at or before
   the present.
7. Once that deadline has passed, the pour doesn't resume until the site overrides it.
8. A server whose date has visibly gone back during a pour's outage clears nobody.
9. Concrete that goes in after the pump stopped running never postpones the deadline while that pump
   is held.
10. After the site's STOP, no truck is cleared until the site has released it and the pump has then
    resumed.
11. In a pour with patience, after its first DONE, a running pump never stands free with a usable
    truck waiting once the patience has run out or the warning is `near`.
12. No pass or call clears a load that couldn't be emptied in time, puts a second truck on a pump, or
    clears anyone during a hold.
13. Once the bond time is shortened, no truck is cleared beyond the earlier deadline.
14. A repeated or late BOND or OPEN never moves the deadline again, or undoes a later change.
15. A longer bond time never ends a cold joint, even after a mistyped BOND.
16. Hanging up never takes back a STOP that reached the server, within README.md's limit on waiting
    lines.
17. No truck stays cleared beyond the silence limit once its pump has stopped or gone quiet.
18. No one client's connections can keep another from signing in.

## Other rules
- In a pour without patience, only a called truck goes ahead of an earlier one that's late, even when
  the wait risks a cold joint. The site is warned, and can call a load or cancel the late one.
- On the real clock, a pass that falls due with time is made when that time is saved, usually within a
  second. So a `near` warning can come just before it.
- The site's DONE starts the patience, as the pump's does.
- A repeated DONE doesn't restart the patience. Once its pour is finished it still gets `OK`, but isn't
  a sign of life for the pump's next pour.
- A first DONE that placed nothing starts the patience, since the deadline is already running.
- A load that's rejected in the second when a later one gets the pump isn't counted as passed by it.
- A call can't be taken back, short of canceling the load.
- Every CALL that gets `OK` is logged, even a repeat. One that's refused isn't.
- In a cold pour, a new BOND moves the deadline if that leaves it at or before the present, and the
  OVERRIDE then has to quote the new one. If a longer time left the deadline where it was, a shorter
  one takes back those seconds before it moves the deadline.
- A repeated BOND is logged too. Once the pour is finished, even a repeat gets `ERR ended`.
- A BOND from a pump or a truck gets `ERR denied`, even if its pour is missing or finished.
- A BOND does nothing until it's saved, and a truck that has lost its connection still has its old
  `until`.
- A hold keeps trucks off the pump and tells them to hold. Loads that are mixed, depart or arrive
  during one are still recorded, since they're ageing either way.
- A STOP holds nobody until it's saved. On a failing disk it gets `ERR down`, and on a slow one it
  waits, and meanwhile the truck on the pump stays cleared for up to the silence limit. After
  `ERR down`, the pump's signs of life count for nothing until a STOP or a later RESUME is saved, or the
  server restarts.
- While a pump has lines waiting, what it sends on any connection counts from when the oldest arrived.
- A RESUME that has waited for the whole silence limit gets `OK`, and the pump is at once silent again,
  under a new number.
- A pour is never given another pump's name, so a replacement uses the broken pump's token. A new pour
  has no deadline until its first truck is cleared, and knows nothing of the old surface.
- Only its truck is told of a load that's rejected as it's booked.
- `SHOW LOAD` gives one line, so a `do=discharge` in it isn't withdrawn by a later STOP. The load's own
  truck, its pump and the site are always told.
- A load has to be emptied before the second in which it expires, so a tie is rejected. It's rejected
  as soon as that's impossible, wherever it is.
- A load that's discharging is judged by the pump's latest report, so one with less time to spare than
  the gap between reports may be rejected partway. The rejection is final.
- A rejected or emptied load keeps the pump, and its truck can't book another, until the DONE.
- A truck carries one load at a time, and a pump has one open pour.
- A pour's first deadline runs from when its first truck is cleared, even if nothing is reported.
- A trickle that's only reported after the pump has resumed counts, since only the current hold is
  judged. With a STOP at 200 and a RESUME at 2650, a report of a stroke at 2600 then moves the deadline
  from there, even if the pump has stopped again.
- In a hold from data that was saved without the second when the pump stopped, no report moves the
  deadline.
- Concrete from a rejected load is counted, but doesn't move the deadline. Nor does a report that
  comes after the deadline, whatever time it gives.
- A DONE may be for less than the truck carried, but not for less than was already reported. A load
  that placed nothing isn't among the pour's `loads`.
- A hold for a silence or a cold joint shows at once, but gets its number only when it's saved,
  usually within a second. Until then the POUR line has the old number, and a RESUME of that is
  refused. If a slow save shows that the pump spoke in time after all, or that a longer bond time came
  before the deadline, the hold is withdrawn.
- A pump that speaks again after a silence is still held, and shows as `stopped`.
- A hold in data from before there were halts isn't one, whoever began it.
- A RELEASE from a pump or a truck gets `ERR denied`, even if its pour is missing or finished.
- A halt can be lifted while the pour shows `cold`, and a halted pour with no loads can be finished.
- A repeated STOP gives the hold a new number, and the site's halts the pour again, even after a
  RELEASE.
- A repeated OVERRIDE gets `ERR stale`, and a repeated DEPART, ARRIVE, PUMPED or CALL gets `ERR ended`
  once its load has left.
- Each override is logged with the name of who sent it.
- The server's time follows the machine's date forward, and never back. So a date that was wrongly
  set ahead leaves it ahead, and clients should take the time from `TIME`.
- If a pour is open, an outage counts for as long as the machine's date says that it lasted, even if
  the server's time was ahead. So put a slow date right while the server is running, or between pours.
  If the date has gone back by 5 seconds or less, or between pours, the time carries on from the last
  that was saved.
- Data from before the date was saved is taken to have been saved at its own time, less any lead that
  the clock had over the date.
- A client may have several connections at once, and they all count as that client. Each one's lines
  keep their order, but those of a new connection may overtake what an earlier one left waiting.
- A connection that has closed its sending side, and is only owed replies, is replaced ahead of an
  earlier one. One whose client has stopped reading may be closed without its `BYE replaced`.
- While the disk is failing, commands get `ERR down`, even a STOP, and no new truck is cleared.
  Warnings, and holds for a silence or a cold joint, still go out.
- A wrong token, a line that isn't a command or one over 512 bytes closes the connection.
- The quotas are 32 open pours, and 100,000 pours and a million loads for the life of the data folder.
  A load is at most 100,000 litres, a rate 100,000 litres a minute, and a span of time a week.
- No truck has a quota of its own, so one that books and cancels in a loop can use up the million.
