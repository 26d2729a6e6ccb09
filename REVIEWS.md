# Reviews

## 2027-01-06, at d752f0b
One small bug, which errs on the safe side. No expired load was cleared, no two trucks were on a pump,
and no load was counted twice.

### What was tried
All of it was on the built server, over real sockets.
- About 190,000 random commands, with repeated, late and misdirected ones, 10,000 BONDs and 1,000
  kills. The lines were checked for deadlines, warnings, `until`, holds, places and totals.
- Bond times of a second and a week, the last second of the year 9999, odd numbers and spacing, the
  longest line, and lines that were split or cut off.
- Eight connections racing for each of 200 changes, kills during a stream of BONDs, and the warnings
  on the real clock after a BOND and a restart.
- Wrong tokens, 3,000 silent strangers, a second server on the folder, a linked folder, and data files
  that were missing or cut short.
- A million loads and 100,000 pours. The restart took 1.5 s, and the open pour could still be finished.
- Memory so short that MIX was refused. A BOND, a CANCEL and a STOP were still saved.

A slow or failing disk, and changes to the machine's date, weren't tried.

### Bug: a pump's repeated DONE isn't a sign of life
**Input,** on the test clock:

    site     OPEN slab pump-a 5400 2700 500 30
    truck-1  MIX 101 slab 8000 0, DEPART 101, ARRIVE 101
    truck-2  MIX 102 slab 8000 0, DEPART 102, ARRIVE 102
    pump-a   RESUME slab 1
    site     CLOCK 10
    pump-a   DONE 101 8000 10
    site     CLOCK 35
    pump-a   DONE 101 8000 10      (again, as after a lost reply, and it gets OK)
    site     CLOCK 40

**The right answer** is `state=running`, and `do=discharge until=65` for 102. README.md says that a pump
is held after `silence` seconds without a message, and that its DONE is a sign of life. Neither it nor
NOTES.md leaves out a repeat, and a repeated RESUME or PUMPED at 35 does give `until=65`.

**The program** sends `state=silent hold=2` and `WARN slab level=interrupted`, and tells 102 to hold,
5 seconds after it answered the pump. The pump then has to resume.

### For the owner to decide
Each of these was seen, and could hurt a user. README.md's protocol or NOTES.md allows it.
1. **A STOP behind another request is lost if its sender hangs up.** A pump sent `HELLO`, `BEAT slab`
   and `STOP slab` in one write, and closed. In 20 of 20 tries the pour stayed `running`, so only the
   silence limit would hold it. Without the BEAT, all 20 were saved. README.md said without limit that
   a STOP survives its connection, and now says when.
2. **One litre during a hold can buy a whole bond time.** With the deadline at 2700, a STOP at 200 and
   a RESUME at 2650, `PUMPED 101 1 2600` makes it 5300, and `urgent` becomes `none`.
3. **A mistyped BOND can't be put right without accepting a cold joint** (NOTES.md's open question).
   At 1300, with the deadline at 2700, `BOND slab 1 180` makes the pour cold, and `BOND slab 2 1800`
   leaves `deadline=180`. `BOND slab 3 2700` then gives `deadline=1080`, which fits none of the three
   times, and is what the OVERRIDE has to quote.
4. **Trucks in a loop can use up the data folder for good.** With 48 of them, a million loads that were
   rejected as they were booked took 87 s. Every new MIX then gets `ERR full`.
5. **A load that's ahead of the rate can be rejected partway.** With a mix life of 970 and a rate of
   500, 8000 litres are cleared at 0. By the first report, `PUMPED 101 200 15`, the load is `too_late`
   for good, though the rest would have been in by 951.
6. **Canceling a load discounts the good concrete that it hadn't yet reported.** After `CANCEL 101` at
   900, `DONE 101 7000 899` leaves the deadline at 2700, where that concrete would bond until 3599.
7. **After a crash, a journal that has been cut short opens with only a line in the log.** With its
   last 100 bytes of data gone, a saved STOP was lost and the truck was cleared again. After a clean
   stop, the same damage is refused. That's the store's way, so take care in copying a crashed folder.

## 2027-01-06, again, at 0852c73
Two bugs, both of which need a slow disk, and neither of which errs on the safe side. The code hasn't
changed since the review above, so its bug is still open too.

### What was tried
All of it was on the built server, over real sockets. Disk faults were injected into its process with
strace, and it was given a false date through ptrace.
- Syncs that took from 0.3 to 80 s, failed syncs and reads, a full disk and a read-only one. When saves
  failed, commands got `ERR down`, warnings came on time, and the server recovered by itself.
- 15,591 loads through 40 rounds of disk errors, each ended by a SIGTERM or a kill while a new server
  waited to take over. Every load was counted once.
- 80 random changes of the date and outages in one pour, with no second lost, and dates from before
  1970 to after 9999. Only the last stopped the server, as the code intends.
- Data from three earlier builds (da2e28f, 352c62f and ed5aa95), stopped or killed in mid-pour. Each
  carried on rightly. Those builds then refuse the newer data, with exit code 4.
- The data folder removed, moved and replaced while in use, a day's 86,400 ticks (5 MB on disk), odd
  `TOKENS`, a client that never reads, one that half-closes, and a full listener.

A real power failure and a lossy network weren't tried.

### Bug 1: on a slow disk, a truck stays cleared long after its pump has stopped or gone silent
**Input,** on the real clock, where NOW is from `TIME`:

    site     OPEN slab pump-a 5400 2700 500 10
    truck-1  MIX 101 slab 8000 NOW, DEPART 101, ARRIVE 101
    pump-a   RESUME slab 1
    shell    strace -f -o /dev/null -p PID -e trace=fdatasync -e inject=fdatasync:delay_enter=1500ms
    pump-a   BEAT slab      (once a second for 30 s, without waiting for each reply)
    pump-a   STOP slab      (or nothing more, with the connection left open)

**The right answer** is that 101's clearance ends within 10 seconds of the pump's last message.
README.md says that a pump is held after `silence` seconds without one. NOTES.md says that while a STOP
waits for a slow disk, the truck "stays cleared for up to the silence limit". Nothing tells a client to
wait for each reply, and the project's own tests don't.

**The program** sends 101 twenty more `do=discharge` lines, each with a later `until`, and warns nobody.
The hold comes **62 s after the STOP, or 67 s into the silence.** It came in time when the pump waited
for each reply, when the site sent the STOP, and when a sync took 0.7 s.

### Bug 2: a disk that stalls at the wrong moment stops every warning, even past the deadline
**Input,** on the real clock, in seconds from the server's start:

    0        site     OPEN slab pump-a 5400 130 500 30
             truck-1  MIX 101 slab 8000 NOW, DEPART 101, ARRIVE 101
             pump-a   RESUME slab 1
    10-50    pump-a   BEAT slab      (every 10 s)
    59       shell    strace -f -o /dev/null -p PID -e trace=fsync -e inject=fsync:delay_enter=80s:when=1

**The right answer** is `near` at 65, `do=hold` at 80, `urgent` at 97 and `cold` at 130, as on a fast
disk. NOTES.md's rule 6 is that everyone is warned before the deadline, and README.md says that lines
are pushed "even during a slow save".

**The program** sent the site and the truck nothing from the stall until 140, in three tries of three.
**Their first warning was `cold`, 10 s after the deadline.** The truck's last `until` was still safe.

With every sync taking 10 s from 55 on, `near` was 30 s late, `cold` was 35 s late, and a HELLO waited
25 s. Such a moment comes about a minute after each start, and again about every 14,600 saves, when even
`TIME` goes unanswered. That's at least every four hours of a pour. A stall in the first half minute
delayed no warning. With a bond time of 45 minutes, losing all of them would take a stall of over 22.

### For the owner to decide
Each of these was seen, and could hurt a user. The numbers go on from the list above.

8. **A date that's wrongly ahead for a second or two can't be taken back.** Two hours ahead for 1.5 s
   rejected both loads and made the pour cold. A year ahead, with no pour open, left the time a year
   ahead even after a restart, and a MIX with the true time was then `expired`. No command puts it right.
9. **A slow date that's put right during a restart counts as an outage.** The date fell back two hours
   during a pour, and was right again at an immediate restart, as when a machine sets its date on
   booting. The pour was cold at once. NOTES.md warns of this, but README.md's advice on dates doesn't.
10. **One truck that leaks connections can shut out the site.** With a limit of 1,024 files, one truck
    signed in 701 times and left them open. The site then got `BYE full`, and still did 70 s later, so
    it couldn't send a STOP.
11. **A crash can leave an override with no name.** Killed as it saved an OVERRIDE, the server came back
    with `overrides=1`. The repeat got `ERR stale`, and the log never said who accepted the joint.
    That's the store's way of logging, but NOTES.md says that each override is logged.
12. **A refused report isn't a sign of life.** A pump whose `at` was a second ahead got `ERR future`,
    and then `ERR over` for 8001 litres of 8000. With a 30 s limit, it was held as silent 10 s later.
13. **The site's DONE can't be corrected.** After its `DONE 101 0 30`, the pump's `DONE 101 250 29` got
    `ERR conflict`, so those litres are never counted.
14. **A server starts on a missing or older data folder.** With the folder moved away in mid-pour, it
    restarted empty. With an older copy in its place, it forgot a halt and cleared a load that had
    left. README.md doesn't mention `DATA_THERE=1`, the store's setting to refuse a missing folder.
15. **An empty line closes the connection,** so a client that sends one to keep it alive stops
    getting warnings.
