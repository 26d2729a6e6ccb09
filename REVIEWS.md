# Reviews

## 2027-01-06, at d752f0b
One small bug, which errs on the safe side. No expired load was cleared, no two trucks were on a pump,
and no load was counted twice.

### What was tried
All of it was on the built server, over real sockets.
- About 190,000 random commands, with repeated, late and misdirected ones, 10,000 BONDs and 1,000
  kills. The lines were checked for deadlines, warnings, `until`, holds, places and totals.
- Bond times of a second and a week, the last second of the year 9999, odd numbers and spacing, the
  longest line, and lines that were split or cut off.
- Eight connections racing for each of 200 changes, kills during a stream of BONDs, and the warnings
  on the real clock after a BOND and a restart.
- Wrong tokens, 3,000 silent strangers, a second server on the folder, a linked folder, and data files
  that were missing or cut short.
- A million loads and 100,000 pours. The restart took 1.5 s, and the open pour could still be finished.
- Memory so short that MIX was refused. A BOND, a CANCEL and a STOP were still saved.

A slow or failing disk, and changes to the machine's date, weren't tried.

### Bug: a pump's repeated DONE isn't a sign of life
**Input,** on the test clock:

    site     OPEN slab pump-a 5400 2700 500 30
    truck-1  MIX 101 slab 8000 0, DEPART 101, ARRIVE 101
    truck-2  MIX 102 slab 8000 0, DEPART 102, ARRIVE 102
    pump-a   RESUME slab 1
    site     CLOCK 10
    pump-a   DONE 101 8000 10
    site     CLOCK 35
    pump-a   DONE 101 8000 10      (again, as after a lost reply, and it gets OK)
    site     CLOCK 40

**The right answer** is `state=running`, and `do=discharge until=65` for 102. README.md says that a pump
is held after `silence` seconds without a message, and that its DONE is a sign of life. Neither it nor
NOTES.md leaves out a repeat, and a repeated RESUME or PUMPED at 35 does give `until=65`.

**The program** sends `state=silent hold=2` and `WARN slab level=interrupted`, and tells 102 to hold,
5 seconds after it answered the pump. The pump then has to resume.

### For the owner to decide
Each of these was seen, and could hurt a user. README.md's protocol or NOTES.md allows it.
1. **A STOP behind another request is lost if its sender hangs up.** A pump sent `HELLO`, `BEAT slab`
   and `STOP slab` in one write, and closed. In 20 of 20 tries the pour stayed `running`, so only the
   silence limit would hold it. Without the BEAT, all 20 were saved. README.md said without limit that
   a STOP survives its connection, and now says when.
2. **One litre during a hold can buy a whole bond time.** With the deadline at 2700, a STOP at 200 and
   a RESUME at 2650, `PUMPED 101 1 2600` makes it 5300, and `urgent` becomes `none`.
3. **A mistyped BOND can't be put right without accepting a cold joint** (NOTES.md's open question).
   At 1300, with the deadline at 2700, `BOND slab 1 180` makes the pour cold, and `BOND slab 2 1800`
   leaves `deadline=180`. `BOND slab 3 2700` then gives `deadline=1080`, which fits none of the three
   times, and is what the OVERRIDE has to quote.
4. **Trucks in a loop can use up the data folder for good.** With 48 of them, a million loads that were
   rejected as they were booked took 87 s. Every new MIX then gets `ERR full`.
5. **A load that's ahead of the rate can be rejected partway.** With a mix life of 970 and a rate of
   500, 8000 litres are cleared at 0. By the first report, `PUMPED 101 200 15`, the load is `too_late`
   for good, though the rest would have been in by 951.
6. **Canceling a load discounts the good concrete that it hadn't yet reported.** After `CANCEL 101` at
   900, `DONE 101 7000 899` leaves the deadline at 2700, where that concrete would bond until 3599.
7. **After a crash, a journal that has been cut short opens with only a line in the log.** With its
   last 100 bytes of data gone, a saved STOP was lost and the truck was cleared again. After a clean
   stop, the same damage is refused. That's the store's way, so take care in copying a crashed folder.
