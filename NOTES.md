# Notes

## Open questions
- **Should a truck on site go ahead of an earlier one that's late?** The spec says "in order", so it
  doesn't, even when the wait risks a cold joint. The site is warned, and can cancel the late load.
- **Does a hold stop trucks from leaving the plant?** Here it only keeps them off the pump and tells
  them to hold. Loads that are mixed, depart or arrive during a hold are still recorded, since
  they're ageing either way.

## Rules that must always hold
1. A load that has expired, or would expire before it could be emptied, is never cleared to
   discharge.
2. Two trucks are never on one pump, whatever is repeated, sent out of turn or reconnected.
3. No load is counted twice.
4. Trucks reach the pump in order.
5. While a pump is stopped or silent, no truck is cleared to discharge into it.
6. Everyone is warned before the cold joint deadline.
7. Once that deadline has passed, the pour doesn't resume until the site overrides it.

## Other rules
- A load has to be emptied before the second in which it expires, so a tie is rejected. It's rejected
  as soon as that's impossible, wherever it is.
- A load that's discharging is judged by the pump's latest report, so one with less time to spare than
  the gap between reports may be rejected partway.
- A rejected or emptied load keeps the pump, and its truck can't book another, until the DONE.
- A truck carries one load at a time, and a pump has one open pour.
- A pour's first deadline runs from when its first truck is cleared, even if nothing is reported.
- Concrete that's reported during a hold moves the deadline, however little it is, since it did go
  in. With a deadline of 2700, a bond time of 2700 and a STOP at 0, one more litre placed at 2600
  moves it to 5300. The hold goes on.
- Concrete from a rejected load is counted, but doesn't move the deadline. Nor does a report that
  comes after the deadline, whatever time it gives.
- A DONE may be for less than the truck carried, but not for less than was already reported. A load
  that placed nothing isn't among the pour's `loads`.
- A hold for a silence or a cold joint shows at once, but gets its number only when it's saved,
  usually within a second. Until then the POUR line has the old number, and a RESUME of that is
  refused. If a slow save shows that the pump spoke in time after all, the hold is withdrawn.
- A pump that speaks again after a silence is still held, and shows as `stopped`.
- A repeated STOP gives the hold a new number. A repeated OVERRIDE gets `ERR stale`, and a repeated
  DEPART, ARRIVE or PUMPED gets `ERR ended` once its load has left.
- Each override is logged with the name of who sent it.
- The server's time follows the machine's date forward, and never back. So a date that was wrongly
  set ahead leaves it ahead, and clients should take the time from `TIME`.
- If a pour is open, an outage counts for as long as the machine's date says that it lasted, even if
  the server's time was ahead. So put a slow date right while the server is running, or between pours.
  If the date goes back during an outage, the time carries on from the last that was saved.
- A client may have several connections at once, and they all count as that client.
- While the disk is failing, commands get `ERR down` and no new truck is cleared, but holds and
  warnings still go out.
- A wrong token, a line that isn't a command or one over 512 bytes closes the connection.
- The quotas are 32 open pours, and 100,000 pours and a million loads for the life of the data folder.
  A load is at most 100,000 litres, a rate 100,000 litres a minute, and a span of time a week.
