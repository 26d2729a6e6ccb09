# Pour Truck Sequence Dispatcher
On a large concrete pour, mixer trucks have to reach the pump in order and without long gaps. A load
that waits too long expires. Placed concrete that waits too long gets too stiff to bond with the next
layer, which leaves a flaw called a cold joint.

This TCP server tells each truck when it may discharge. It brings the trucks to their pumps in order,
unless the site lets one pass, and rejects loads that would expire. It holds the trucks when a pump
stops or goes silent, and warns everyone before a cold joint. It saves each change before it replies,
so a restart forgets nothing that it has confirmed.

## A first pour
Build the server and start it:

    stet build
    export TOKENS=site-kim:kim-0123456789abcdef,pump-a:pump-0123456789abcdef,truck-1:one-0123456789abcdef
    TOKENS+=,truck-2:two-0123456789abcdef,truck-3:three-0123456789abcdef
    tmp/main --listen 127.0.0.1:7000 --data data --clock test

`TOKENS` gives each client a name and a token. The name begins with its role: `site-`, `pump-` or
`truck-`. The test clock starts at 0, and moves only when the site sends `CLOCK`.

Then paste this into bash in another terminal, to pour two loads. `as` signs in with one of the tokens,
sends some requests and prints what comes back. Each request gets `OK`, and the comments show some of
the other lines, with `…` for what's left out.

    as() { exec 3<>/dev/tcp/127.0.0.1/7000; printf '%s\n' "HELLO $1-0123456789abcdef" "${@:2}" >&3; timeout 1 cat <&3; }
    as kim   'OPEN slab pump-a 5400 2700 500 600'  # POUR slab pump=pump-a state=stopped hold=1 …
    as one   'MIX 101 slab 8000 0' 'DEPART 101'    # LOAD 101 do=hold place=1 stage=travel …
    as pump  'RESUME slab 1'                       # POUR slab pump=pump-a state=running hold=1 …
    as two   'MIX 102 slab 6000 0' 'DEPART 102'    # LOAD 102 do=proceed place=2 stage=travel …
    as one   'ARRIVE 101'                          # LOAD 101 do=discharge until=600 …
    as two   'ARRIVE 102'                          # LOAD 102 do=wait place=1 …
    as kim   'CLOCK 480'
    as pump  'PUMPED 101 4000 480'                 # LOAD 101 do=discharge until=1080 …
    as kim   'CLOCK 960'
    as pump  'DONE 101 8000 960'                   # LOAD 101 do=leave stage=done …
                                                   # LOAD 102 do=discharge until=1560 …
    as kim   'CLOCK 1500'
    as pump  'DONE 102 6000 1500'                  # LOAD 102 do=leave stage=done …
    as kim   'FINISH slab'                         # POUR slab … state=finished … loads=2 placed=14000

The site opens a pour in which a mix lasts 5400 seconds and the surface 2700. Its pump moves at least
500 litres a minute, and has to speak every 600 seconds. The pour begins on hold, until the pump says
that it's ready. Each truck books its load, drives to the site and waits to be cleared. The pump reports
as it goes, which extends the clearance, and its DONE lets the next truck in.

## The protocol
### Requests
A request is a line of words, of up to 512 bytes, and gets one reply. That's `OK`, or `ERR` and a word.
The reply to `HELLO` is like `OK truck-1 clock=real time=1799312400`, and the reply to `TIME` is like
`OK time=1799312400`. **Any command is safe to repeat,** on any connection, so after `ERR down` or no
reply, send it again.

**An empty line closes the connection,** as does any other line that doesn't begin with one of these
verbs, in capitals. So don't send one to keep a connection alive. Once a client has signed in, its
connection stays open however long it's idle.

| From | Request | Meaning |
|-|-|-|
| anyone | `HELLO token` | The first line of a connection. |
| | `TIME`, `SHOW POUR pour`, `SHOW LOAD load` | Asks for the time, or for one of the lines below, once. |
| site | `OPEN pour pump mix-life bond-time rate silence [patience]` | Begins a pour, on hold. A mix is usable for `mix-life` seconds, and placed concrete can bond for `bond-time`. The pump moves at least `rate` litres a minute, and is held after `silence` seconds without a message. With a `patience`, from 0 to a week in seconds, a truck may pass a late one. |
| | `BOND pour change bond-time` | Sets the bond time, from 1 second to a week. `change` is 1 for the pour's first change, and one more for each after it. |
| | `CALL load` | Has a waiting load go next, behind any that were called earlier. It still waits until the pump is running and free. |
| | `OVERRIDE pour deadline` | Accepts the cold joint at that deadline, and starts the current bond time afresh. The pump then has to resume. |
| | `RELEASE pour hold` | Lifts the site's halt, given the current hold's number. The pump then has to resume. |
| | `FINISH pour` | Ends a pour that has no loads left. |
| | `CLOCK time` | Moves a test clock forward. |
| truck | `MIX load pour litres mixed-at` | Books a load, at the end of the pour's queue. |
| | `DEPART load`, `ARRIVE load` | Moves it from mixing to travel, and from travel to waiting. |
| truck, site | `CANCEL load` | Rejects it. |
| pump | `RESUME pour hold` | Ends the hold with that number, which the POUR line gives, unless the pour is cold or halted. |
| | `BEAT pour` | A sign of life, as is each RESUME, PUMPED and DONE of the pump's that gets `OK`, even a repeat. |
| | `PUMPED load total at` | The load's litres placed so far, and when the last went in. Send it often, since fresh concrete is what moves the deadline. |
| pump, site | `DONE load total at` | The same, once the truck has pulled away. Only this frees the pump and counts the load. |
| | `STOP pour` | Begins a new hold. The site's also halts the pour, and nothing but a RELEASE lifts that. |

Times are whole seconds on the server's clock, since 1970. That can be ahead of the date, so take the
time from `TIME`. A name has up to 32 letters, digits, `-`, `_` and `.`, and a pour's or a load's is
never used again. A mix life, a bond time and a silence limit are each from a second to a week. A load
has from 1 to 100,000 litres, and a rate is from 1 to 100,000 litres a minute.

### Refusals
A request that gets `ERR` has changed nothing, unless the word is `down`.

| `ERR` | Meaning |
|-|-|
| `token` | The first line isn't a `HELLO` with a valid token. The connection is closed. |
| `unknown` | The line doesn't begin with a verb, or isn't UTF-8. The connection is closed. |
| `bad` | An argument is missing, extra, malformed or out of range. |
| `denied` | The request isn't for this client to send, or it's a `CLOCK` on the real clock. |
| `missing` | There's no such pour or load. |
| `conflict` | It contradicts what the server was told before about that pour, load or change. |
| `busy` | The pump already has an open pour, the truck still has a load, or the pour to be finished still has loads. |
| `turn` | The load isn't at the stage for it, or it's a second `HELLO`. |
| `over` | The total is more than the truck carried. |
| `future` | The time that it gives hasn't come yet. |
| `ended` | The pour or the load has ended. |
| `stale` | It quotes a hold, a deadline or a change that isn't the current one, or would set the clock back. |
| `cold` | The cold joint deadline has passed, and the site hasn't overridden it. |
| `halted` | The site has stopped the pour, and hasn't released it. |
| `early` | The deadline hasn't passed, so there's nothing to override. |
| `full` | There are already 32 open pours, or the data folder has had its 100,000 pours or its million loads. |
| `down` | The disk is failing or memory is short. The command may or may not have been saved. |

### Lines that the server pushes
Nobody asks for clearance. The server pushes these lines at sign-in and whenever they change, ahead
of the reply to the command that changed them. Each replaces the last one on its subject.

    POUR slab pump=pump-a state=running hold=1 deadline=2700 overrides=0 loads=0 placed=0
    WARN slab level=near deadline=2700
    LOAD 101 do=discharge until=30 place=pump stage=discharging pour=slab truck=truck-1 litres=8000 placed=0 expires=5400

- **POUR** goes to everyone. The `state` is `running`, `stopped`, `silent`, `halted`, `cold` or
  `finished`. A halted pour shows as `cold` once its deadline has passed. From the first BOND on,
  the line ends with `bond=SECONDS changes=N`.
- **WARN** goes to everyone. The `level` is `interrupted` as soon as the pump is held, `near` with
  half of the bond time left, `urgent` with a quarter, `cold` at the deadline, and `none` once the
  danger is over. The half and the quarter are rounded up, so with a bond time of 101, `near` comes
  with 51 seconds left and `urgent` with 26. `near`, `urgent` and `cold` also come in a gap between
  trucks, and there's no warning before there's a deadline.
- **LOAD** goes to its truck, its pump and the site. `do` is `proceed`, `wait`, `hold`, `discharge` or
  `leave`, and `place` is its place in line. The `stage` is `mixing`, `travel`, `waiting`,
  `discharging`, `done`, or `rejected` with a `reason` of `expired`, `too_late` or `canceled`. Only
  its truck hears of a load that's rejected as it's booked. Once a load has been passed, its line
  ends with `passed=N`, which counts the loads that were booked after it and got the pump while it
  was in the queue.

**A clearance ends at `until`,** unless a later line extends it. A truck or a pump that has lost its
connection has to stop by then.

**Forget your old lines each time you sign in,** before you send `HELLO`. All that's current then
comes ahead of its `OK`, but there's no last line for a load, a warning or a pour that ended while you
were away. A pump that kept its old lines could show `do=discharge` for a load that has left, beside
the next one's. `SHOW` tells you how a load or a pour ended.

### The order of the trucks
**Trucks get the pump in the order that they were booked,** apart from calls and patience. In a pour
with patience, if the pump is running and free and the first load hasn't arrived, the first usable one
that has arrived gets it as soon as one of these is true:
- The pump has been free for `patience` seconds since the server took the DONE, even if some were in a
  hold or an outage.
- The warning is `near` or `urgent`.
- Every load ahead of it has been passed before.

Patience does nothing before the pour's first DONE. A load that's passed stays ahead of every later
one that isn't called. In a pour without patience, a late truck is waited for even if that risks a cold
joint, so the site has to call another load or cancel the late one.

### The cold joint deadline
A pour has no deadline until its first truck is cleared, and the first is one bond time after that. Each
report of more concrete then moves it to one bond time after that concrete went in, if that's later.
Concrete from a rejected load is counted, but doesn't move it. Nor does a report that comes after the
deadline, whatever time it gives.

**A trickle during a hold doesn't move the deadline,** though its litres are counted. While a pump is
held, a report only moves it if `at` is no later than the second when the pump stopped running. For a
silence, that's when the limit ran out, and a further STOP doesn't change it.

**A BOND moves the deadline by the difference between the new time and the old.** Warnings, clearances
and passes follow at once, and later reports and overrides use the new time. A held pump stays held,
under the same number.
- If that puts the deadline at or before the present, the pour is cold at once, with no warning first.
- **A longer time never ends a cold joint.** If it would put a passed deadline back in the future, the
  time changes, but the deadline stays where it is and still needs an OVERRIDE.
- A repeat of the latest change gets `OK`, its number with another time `ERR conflict`, and any other
  number but the next `ERR stale`. A repeated OPEN is compared with the terms that opened the pour.

### Connections
**A client needn't wait for its replies, or stay for them.** Each whole line that reaches the server is
carried out, in its connection's order, even if the sender has hung up. A line that's cut short isn't,
nor is anything behind a wrong token or a line that closes the connection. **Up to 20,000 of a client's
lines can wait.** More are read as those are carried out, and are lost if their connection ends first.
Waiting lines are only in memory, so a crash loses them, and a shutdown allows them a few seconds.

**A client can have 16 connections at once.** A further sign-in succeeds, and that client's earliest
connection gets `BYE replaced` and is closed. Its lines that had arrived are still carried out, but get
no more replies. The server has room for about 700 connections with a limit of 1,024 files, so raise
that for a large site.

**A replacement pump signs in with the broken pump's token, and resumes.** That keeps the queue and
the deadline.

**A sign of life counts from when it reached the server,** however long it then waits for the disk. So a
clearance never runs more than the silence limit beyond the pump's last one, or beyond a STOP that
hasn't been saved, until the pump resumes. A pump that sends faster than the disk can save may be held
as silent, so wait for each reply before the next BEAT. The server only reads 1,000 lines ahead on a
connection, so a STOP of the site's that's behind more than that counts from when it's read.

The server sends one of these lines as it closes a connection of its own accord:

| Line | Meaning |
|-|-|
| `BYE replaced` | The client has signed in on a 17th connection. |
| `BYE too_long` | A line was over 512 bytes. |
| `BYE full` | The server has no room or no memory for this connection. |

There's no such line at a shutdown, or for a client that takes too long to sign in, to finish a line or
to read what it's sent.

## More examples
Each of these needs a fresh server, so stop the last one and remove its `data` folder.

In this one, the pump goes silent partway through a load, and the deadline is missed:

    as kim   'OPEN slab pump-a 5400 2700 500 30'
    as one   'MIX 101 slab 8000 0' 'DEPART 101' 'ARRIVE 101'
    as pump  'RESUME slab 1' 'PUMPED 101 500 0'    # LOAD 101 do=discharge until=30 …
    as kim   'CLOCK 2100'                          # WARN slab level=urgent deadline=2700
    as kim   'CLOCK 2700'                          # WARN slab level=cold deadline=2700
    as pump  'RESUME slab 2'                       # ERR cold
    as kim   'OVERRIDE slab 2700'
    as pump  'RESUME slab 2'                       # LOAD 101 do=discharge until=2730 …

This pour has a patience of 300 seconds. A truck passes a late one, and the site then calls a load ahead
of it:

    as kim   'OPEN slab pump-a 5400 2700 500 3600 300'
    as one   'MIX 101 slab 8000 0' 'DEPART 101' 'ARRIVE 101'
    as two   'MIX 102 slab 8000 0' 'DEPART 102'
    as three 'MIX 103 slab 8000 0' 'DEPART 103' 'ARRIVE 103'
    as pump  'RESUME slab 1'
    as kim   'CLOCK 900' 'DONE 101 8000 900'       # LOAD 103 do=wait place=2 …
    as kim   'CLOCK 1200'                          # LOAD 103 do=discharge until=3600 …
                                                   # LOAD 102 do=proceed place=1 … passed=1
    as two   'ARRIVE 102'
    as one   'MIX 104 slab 8000 900' 'DEPART 104' 'ARRIVE 104'
    as kim   'CALL 104'                            # LOAD 104 do=wait place=1 …
    as pump  'DONE 103 8000 1200'                  # LOAD 104 do=discharge …
                                                   # LOAD 102 do=wait place=1 … passed=2

Here the site changes the bond time as the day gets hotter:

    as kim   'OPEN slab pump-a 5400 2700 500 3600'
    as one   'MIX 101 slab 8000 0' 'DEPART 101' 'ARRIVE 101'
    as pump  'RESUME slab 1'                       # LOAD 101 do=discharge until=2700 …
    as kim   'CLOCK 1300' 'BOND slab 1 1800'       # POUR slab … deadline=1800 … bond=1800 changes=1
                                                   # WARN slab level=near deadline=1800
                                                   # LOAD 101 do=discharge until=1800 …
    as kim   'BOND slab 2 1200'                    # WARN slab level=cold deadline=1200
    as kim   'OVERRIDE slab 1200'
    as pump  'RESUME slab 2'                       # LOAD 101 do=discharge until=2500 …

## Running it on a real site
**Leave out `--clock test`.** Use random tokens, and a private network or a tunnel, since nothing is
encrypted. SIGTERM or Ctrl-C shuts the server down.

| Exit code | Meaning |
|-|-|
| 0 | It was shut down. |
| 1 | The date has gone back during a pour, it couldn't listen, or something else failed. Its message says which. |
| 2 | A flag or a setting is wrong, such as a name in `TOKENS` with no role, or `DATA_THERE=1` with no data folder. |
| 3 | Another server is using the data folder. |
| 4 | The data is damaged, or is from a later build that this one can't read. |
| 101, 102 | It crashed on a bug of its own (101), or ran out of memory (102). |
| 143 | The shutdown interrupted a write to the disk. |

### The data folder and the log
**The server can't tell that it has the wrong data.** If the folder is missing, it starts with an empty
one, so set `DATA_THERE=1` after the first start to have it refuse. An older copy opens as well, and so
does a folder from a crash whose files have been cut short, with only a line in the log. The server then
forgets its latest changes, such as a STOP, and may clear a truck that should be held. So take care in
copying or restoring a folder.

Each OVERRIDE, CALL and BOND that gets `OK`, even a repeat, is logged to standard error with its
sender's name. The line is written after the change is saved, so **a crash can lose an override's line**
and keep the override. The same goes for the other two.

### If the date is wrong
The server's time follows the machine's date forward, and never back. So **a date that's ahead for even
a moment can't be taken back.** Loads expire and pours go cold by it, and the server's time stays ahead,
even after a restart.

During a pour, an outage counts for as long as the machine's date says that it lasted. So **a slow date
that's put right during a restart counts as an outage,** as when a machine sets its date on booting. Put
it right while the server is running, or between pours.

On the real clock, with a pour open, **the server won't start if the date is more than 5 seconds earlier
than it was at the last save.** It says how many seconds earlier and exits with code 1, leaving the
pours, the loads and the saved time as they were. Put the date right, and start it again.

**A slow date that isn't earlier goes unnoticed.** If the date is an hour slow after a two-hour outage,
only one hour is counted, and an expired load could be cleared. So check the date after a power failure.

If it was the old date that was wrong, start by that one:
1. Set the date forward by the seconds in the message, plus the time that the server has been down.
   Round up, since this is how much the loads and the surface will have aged.
2. Start the server.
3. Put the date right while it's running. Its time carries on, ahead of the date.

Don't use `--clock test` to get past this, since that doesn't count the outage at all.

### If the disk stalls
The store has a thread of its own. While the disk is slow or stalled, commands wait for it, but holds
and warnings still come within two seconds of their time. Clients can sign in, and `TIME` and `SHOW` are
answered on any connection that has no command waiting.

That leaves stalls that stop the process itself: a machine that's paused or is paging from the stalled
disk, or a log that can't be written. So send the log somewhere else, and don't swap to that disk.
Nothing is sent or read during such a stall, so a client should stop at its `until` whatever it hears,
and treat the last `deadline` that it was given as standing.

## What's proved
In short, the compiler proves that, going by what the server has saved, every clearance is safe, two
trucks are never cleared for one pump, and no load is counted twice. It also proves that only the right
command from the right client ends a saved hold or accepts a cold joint. Reading requests, keeping time,
sending lines promptly and recovering from a crash are only tested.

**These are proved of what's sent** (src/clearance.stet, board.stet, feed.stet and talk.stet):
- Every `do=discharge` is for the load on a pump, and is safe at every second from the clock's
  reading for that send to its `until`. The load hasn't expired, and the litres on record as left
  can be emptied in time at the site's rate. The pump isn't held or past its silence limit, and the
  cold joint deadline hasn't come. When all that is true of an unfinished, unrejected load on the pump,
  its line says `do=discharge`.
- No two loads are cleared for one pump at once.
- An open pour with a deadline has a warning once half of the current bond time is left, or sooner if
  the pump is held or silent. Each batch of lines for any client includes it, unless they were last
  sent the same.
- Nothing that serves a connection uses the store or a file.

**These are proved of every change that's saved** (src/validity.stet):
- A load's ID is booked once, and never forgotten. Until the load ends, it's in its pour exactly once
  and in no other, and its truck has no other load. Once it has left the pour, it never changes.
- A pour's `placed` and `loads` are the totals of the loads that have left it, each counted once.
- A pump has one open pour. The terms that a pour was opened with are kept unchanged, and a finished
  pour has no loads and never changes at all.
- The saved time never goes back, and every open pour keeps up with it.
- In a pour with patience, after a DONE, a running pump never stands free with a truck waiting if, by
  the saved time, the patience has run out or no more than half of the current bond time is left.

**These are proved of every command** (src/commands.stet, changes.stet and state.stet):
- It's refused unless its sender is one that the table above names, and for a pump or a truck, unless
  the pour or the load is their own. It's judged by a time no earlier than the clock's reading for it.
- A truck keeps the pump until that pump or the site says DONE of its load. That ends the load with
  the total given, and a repeat of a DONE or a MIX doesn't book or count anything.
- A STOP holds the pump, and only that pump's RESUME with the current hold's number ends a hold. Once
  the deadline has passed, the pump can't run until the site's OVERRIDE quotes the current one.
- The site's STOP halts the pour. Only a site client's RELEASE with the current hold's number lifts a
  halt, and the pump is then still held.
- An open pour's signs of life are just its pump's accepted BEATs, RESUMEs, PUMPEDs and DONEs. Each
  counts from the time that's given for its arrival, and not from when it's carried out.
- A load is only ever called by a site client's CALL of it.
- The bond time only changes by a site client's BOND with the next number, to the time that it gives.
  A deadline that hadn't passed moves by exactly the difference, and no clearance then runs beyond it.
  One that had passed stays passed.
- A repeated or late BOND doesn't move the deadline, and a repeated OPEN changes nothing.

**These are proved of each step by itself** (src/pour.stet, pump.stet, load.stet and state.stet). A
command is made of steps, such as stopping the pump or taking a report. That it takes the right ones,
and no others, is only tested.
- A valid MIX is booked, a valid DONE is counted, and an open pour's next BOND is accepted.
- A free, running pump goes to the first usable load in the recorded order of calls. With none called,
  it goes to the earliest usable load that has arrived, if that's first or the patience lets it pass.
  It never goes to another, and the load that gets it can safely begin at once. A load is usable if it
  hasn't been rejected, and can still be emptied in time.
- So short of a call, no truck that's on site is passed, nor any in a pour without patience.
- When a load gets the pump, each usable one that was booked before it gains one pass, and the rest of
  the queue is unchanged. The patience runs from when the latest DONE was taken.
- Each stop, silence or cold joint that interrupts a running pump gets a higher hold number.
- A BOND begins a hold only if it makes a running pour cold, and leaves any other and its number alone.
- If a truck gets the pump before there's a deadline, the deadline is one bond time later.
- Apart from an override or a BOND, the deadline moves only for a report of more concrete, from a load
  that's still discharging, that comes before the deadline. It then becomes the current bond time after
  that concrete went in, if that's later.
- While the pump is held, that's so only of concrete from no later than the second when it stopped
  running. That's the second of the STOP, the silence limit, the deadline or the BOND that interrupted
  it, and nothing during the hold changes it.

**The proofs begin** at a parsed command, its time of arrival, a signed-in client and the clock's
reading, and they end at the bytes that are handed to the connection. They take the clients' word for
times and litres, and assume that the store works as documented, and that the data folder was written by
this program. They don't rule out a panic, or say that a line is sent promptly or arrives. A clearance
is safe by the latest saved state that the store's thread had handed over, so a STOP doesn't withdraw
one until it's saved, and then takes a new line.

## What's checked on every change
As well as being proved, these are checked as the server runs. Nothing is saved if a pump would have
two open pours, a pour's litres wouldn't match its loads', an ended load or a finished pour would
change, or time would go back.

## What's only tested
- Lines are parsed and clients are signed in as described above, and a command's times and litres reach
  the rules unchanged.
- A load's litres on record are right until its DONE, so that a late PUMPED adds nothing.
- Nothing starts the deadline before the first truck gets the pump.
- The clock keeps time and counts an outage, and the server won't start when the date has gone back.
- A valid command gets `OK`, and a CANCEL rejects its load. The next truck is considered after every
  change (short of the idle pump above), and a load on the pump is rejected at the right time.
- Calls are numbered in the order that they came, and are kept and logged. Nothing but a pass changes a
  load's count of passes.
- A BOND is kept and logged, gets the right `ERR`, and leaves a deadline that had already passed in the
  right place.
- The connections are given each state once it's saved, and the store has its own thread.
- Lines are pushed when they change, even while the disk is stalled, and the POUR and LOAD lines go to
  the right clients. The warnings' levels are right, as is the rest of the lines' text, such as the
  hold's number, `place`, `passed` and `bond`.
- A sign of life is given the time of its arrival, or of a STOP that it may be overtaking.
- A client's connections are limited, and the site can sign in however many a truck leaks.
- The rules hold when commands race, and the server recovers from crashes and a failing disk.
- Each request gets one reply, in order, and is carried out even if its sender hangs up.
- A STOP still gets through when memory is too short for a MIX. What's proved of that is just that each
  STOP asks the store to save it even then.

`stet prove --thorough` checks the proofs, and `stet test --thorough --scripts` runs these tests:
- src/commands.tests tries each rule with no disk or network.
- src/feed.tests compares random pours with a plain model. They have repeated, late and misdirected
  messages, reconnections, late trucks, calls and changes of the bond time.
- The files in src/scenes/ run the whole server on a simulated network, disk and clock. Their helpers are
  in src/main.tests.
- The scripts in test/ run the built server on real sockets, with up to 320 trucks. They also fill its
  memory, mistreat its connections and, if strace can attach, hang its calls on its files. Their helpers
  are in test/helpers/.

slow/slow_disk.py has the longer stalls, and is run by hand.

## The source
A line goes through talk, protocol, inbox, changes and commands to state, which stores the pours. What
comes back is handed over in news, worded in board, and chosen for each connection in feed. Around the
inbox, signs_of_life dates what a pump says, turns shares out the saving among clients, connection_limit
chooses a connection to replace, and wind_down waits for the last commands at a shutdown. validity and
clearance hold the terms that the claims use, and never run.
