# Notes

## Open questions
- **Should a truck on site go ahead of an earlier one that's late?** The spec says "in order", so it
  doesn't, even when the wait risks a cold joint. The site is warned, and can cancel the late load.
- **Does a hold stop trucks from leaving the plant?** Here it only keeps them off the pump and tells
  them to hold. Loads that are mixed, depart or arrive during a hold are still recorded, since
  they're ageing either way.

## Rules that must always hold
1. A load that has expired, or would expire before it could be emptied, is never cleared to
   discharge.
2. Two trucks are never on one pump, whatever is repeated, sent out of turn or reconnected.
3. No load is counted twice.
4. Trucks reach the pump in order.
5. While a pump is stopped or silent, no truck is cleared to discharge into it.
6. Everyone is warned before the cold joint deadline.
7. Once that deadline has passed, the pour doesn't resume until the site overrides it.
