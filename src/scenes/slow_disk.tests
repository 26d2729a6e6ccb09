// What the server does while its disk is slow, stalled or failing.
import server/scenarios { checkpoint, close, move_clock, set_disk_fault, wait, write_bytes }
import ../main {
  begin_pour, connect, does, names, receive, reply_to, send, send_ahead, shows, time_on, with_clock,
  with_server,
}

with scenarios

// The server's time too, on the real clock.
fn date() -> Int { checkpoint().at / 1_000 }

// Returns the numbers that these lines give for a field, such as "until".
fn numbers_in(lines: Str, field: Str) -> List<Int> {
  lines.words().filter_map(word => word.strip_prefix("{field}=")?.to_int())
}

// Returns the levels of the warnings that have been pushed to a connection.
fn receive_levels(connection: Str) -> List<Text> {
  receive(connection)
    .words()
    .filter_map(word => word.strip_prefix("level=").map(level => "{level}"))
}

// ## Commands wait for the disk

test "a clearance that can't be saved isn't given" {
  with_server(() => {
    begin_pour(bond_time: 40, silence_limit: 10)
    set_disk_fault(:full)
    expect send("pump-a", "DONE 101 8000 0") == "ERR down"
    wait(2s)
    expect receive("truck-2") == ""

    set_disk_fault(:ok)
    does("pump-a", ["DONE 101 8000 0"])
    expect receive("truck-2").contains("LOAD 102 do=discharge")
  })
}

test "once a failing disk recovers, late loads are rejected again without any command" {
  with_clock(:real, () => {
    begin_pour(bond_time: 40, silence_limit: 10)
    now = time_on("truck-3")
    does("truck-3", ["MIX 103 slab 8000 {now - (5400 - 960) + 20}"])
    set_disk_fault(:full)
    wait(5s)
    set_disk_fault(:ok)
    expect not receive("truck-3").contains("stage=rejected")
    wait(20s)
    expect receive("truck-3").contains("LOAD 103 do=leave stage=rejected reason=too_late")
  })
}

test "a reply isn't held back while the commands behind it are saved" {
  with_clock(:real, () => {
    begin_pour(bond_time: 40, silence_limit: 10)
    set_disk_fault(:slow(1s))
    _ = send_ahead("pump-a", "STOP slab\n" + "BEAT slab\n".repeat(20))
    wait(4s)
    lines = receive("pump-a")
    expect lines.contains("WARN slab level=interrupted") and lines.lines().has("OK")
  })
}

test "a connection stays open however long its command waits for the disk" {
  with_server(() => {
    begin_pour()
    set_disk_fault(:slow(45s))
    expect write_bytes("pump-a", "BEAT slab\n", 5m).bytes() == "OK\n"
    expect time_on("pump-a") == 0
  })
}

test "a STOP that's slow to save is kept, even if its sender has gone" {
  with_clock(:real, () => {
    begin_pour(bond_time: 40, silence_limit: 10)
    does("pump-a", ["STOP slab"])  // This is hold 2, and a silence adds no other.
    set_disk_fault(:slow(60s))
    wait(2s)  // The next STOP has to queue behind the saving of the time.
    _ = send_ahead("site-kim", "STOP slab\n")
    close("site-kim")
    wait(3m)
    expect shows("pump-a", "POUR slab", "hold=3")
  })
}

// The site's connection fails at the first of two warnings that come while its STOP is being saved.
fn send_stop_and_vanish() {
  _ = send_ahead("site-kim", "STOP slab\n")
  close("site-kim")
  for (skip, level) in [(5m, "interrupted"), (20m, "near")] {
    move_clock(skip)
    wait(2s)
    expect receive_levels("truck-1") == [level]
  }

  expect shows("truck-1", "POUR slab", "state=silent hold=1")
}

test "a STOP is saved even if its sender's connection fails as a warning is pushed to it" {
  with_clock(:real, () => {
    begin_pour(silence_limit: 300, loads: 1)
    since = checkpoint()
    set_disk_fault(:slow(60s))
    wait(2s)  // The STOP has to queue behind the saving of the time.
    send_stop_and_vanish()

    wait(4m)
    expect shows("truck-1", "POUR slab", "state=halted hold=2")
    expect not since.was_logged("can't save")
  })
}

// A slow disk has a STOP written at once, though not yet synced. Here it waits to be written at
// all, so the store would drop it if its task were canceled.
test "a STOP that waits for the disk to recover is saved, even if its sender's connection fails" {
  with_clock(:real, () => {
    begin_pour(silence_limit: 300, loads: 1)
    set_disk_fault(each(:error, :full))
    wait(1s)
    set_disk_fault(:slow(60s))
    wait(70s)
    send_stop_and_vanish()

    set_disk_fault(:ok)
    wait(4m)
    expect shows("truck-1", "POUR slab", "state=halted")
  })
}

test "a RESUME that answers a silence doesn't end a STOP that was still being saved" {
  with_clock(:real, () => {
    begin_pour(bond_time: 40, silence_limit: 10)
    wait(6s)  // The silence limit runs out while the STOP is being saved.
    set_disk_fault(:slow(5s))
    _ = send_ahead("site-kim", "STOP slab\n")
    wait(3.5s)
    line = receive("pump-a").lines().first_where(line => line.contains("state=silent")) else ""
    hold = line.words().filter_map(word => word.strip_prefix("hold=")).first() else "none"

    set_disk_fault(:ok)
    expect reply_to("pump-a", "RESUME slab {hold}") == "ERR stale"
    expect shows("pump-a", "LOAD 101", "do=hold")
  })
}

// ## Warnings don't

test "when a pump goes silent, trucks are held and everyone is warned, even if the disk is failing" {
  with_clock(:real, () => {
    begin_pour(bond_time: 40, silence_limit: 10)
    set_disk_fault(each(:ok, :full, :slow(60s)))
    wait(11s)
    expect receive("truck-1").contains("LOAD 101 do=hold")
    expect receive("truck-2").contains("LOAD 102 do=hold")
    expect receive("truck-3").contains("WARN slab level=interrupted")

    for level in ["near", "urgent", "cold"] {
      wait(9.5s)
      for name in names { expect receive(name).contains("WARN slab level={level}") }
    }
  })
}

test "a pump whose STOP is slow to save is still warned before the deadline" {
  with_clock(:real, () => {
    begin_pour(bond_time: 40, silence_limit: 10)
    set_disk_fault(:slow(60s))
    _ = send_ahead("pump-a", "STOP slab\n")
    wait(35s)
    expect receive("pump-a").contains("WARN slab level=urgent")
  })
}

test "whatever a client sends, and however slow the disk is, it gets each warning in time" {
  set_time_limit(120s)
  with_clock(:real, () => {
    begin_pour(bond_time: 40, silence_limit: 10)
    does("site-kim", ["STOP slab"])
    (sender, line) = each(
      ("pump-a", "BEAT slab"),
      ("pump-a", "RESUME slab 1"),
      ("site-kim", "CANCEL 102"),
      ("truck-1", "ARRIVE 101"),
      ("truck-3", "MIX 103 slab 8000 0"),
      ("truck-3", "SHOW POUR slab"),
    )
    _ = receive(sender)
    set_disk_fault(:slow(each(900ms, 15s, 60s)))
    _ = send_ahead(sender, "{line}\n".repeat(each(1, 50)))

    // These are due 20, 30 and 40 seconds into the pour.
    wait(10s)
    for level in ["near", "urgent", "cold"] {
      wait(10s)
      expect receive_levels(sender) == [level]
    }
  })
}

// Fails unless each of the listeners gets this text within two seconds after its time, and not
// before. Reading each one's lines takes up to 100 ms.
fn expect_told_at(time: Int, text: Str, listeners: [Str]) {
  wait(Duration.from_ms(1_000 * time - 1_000 - checkpoint().at))
  for name in listeners { expect not receive(name).contains(text) }
  wait(Duration.from_ms(1_000 * time + 1_500 - checkpoint().at))
  for name in listeners { expect receive(name).contains(text) }
}

type StallStart = Int where 0 <= it <= 70  // In seconds since the pour began.

// A scene stops every thread while the store blocks with its lock held, as when it rewrites its
// files a minute after the start. So test/stalled_disk.py and slow/slow_disk.py try those stalls.
test "whenever a sync stalls, everyone is warned on time and can still sign in" (
  is_endless: Bool,
  starts_at: StallStart,
  sends_command: Bool,
) {
  set_time_limit(120s)
  with_clock(:real, () => {
    wait(65s)
    begin_pour(bond_time: 160, silence_limit: 75)
    lines = send("site-kim", "SHOW POUR slab") + "\n" + send("site-kim", "SHOW LOAD 101")
    deadline = numbers_in(lines, "deadline").last() else panic("it has no deadline")
    until = numbers_in(lines, "until").last() else panic("nobody is cleared")
    wait(1s * starts_at)
    set_disk_fault(:slow(if is_endless { 1h } else { 10s }))

    if sends_command { _ = send_ahead("truck-1", "ARRIVE 101\n") }

    expect_told_at(until, "level=interrupted", ["truck-1", "site-kim"])
    _ = connect("truck-3/late")
    listeners = ["truck-1", "truck-3/late", "site-kim", "pump-a"]
    for (left, level) in [(80, "near"), (40, "urgent"), (0, "cold")] {
      expect_told_at(deadline - left, "level={level}", listeners)
    }

    expect time_on("truck-3/late") >= deadline
  })
}

// ## A pump that's ahead of the disk

test "on a slow disk, a truck is held within the silence limit of its pump's STOP or last BEAT" {
  with_clock(:real, () => {
    begin_pour(silence_limit: 10)
    sends_stop = each(false, true)
    set_disk_fault(:slow(1.5s))
    var to_pump = ""
    for _ in 0..30 {
      wait(1s)
      to_pump += send_ahead("pump-a", "BEAT slab\n")
    }

    if sends_stop { to_pump += send_ahead("pump-a", "STOP slab\n") }
    ended = date()
    for _ in 0..10 {
      wait(1s)
      if sends_stop { to_pump += send_ahead("pump-a", "BEAT slab\n") }
    }

    wait(1s)
    lines = receive("truck-1")
    expect lines.contains("LOAD 101 do=hold") and lines.contains("WARN slab level=interrupted")

    wait(3m)
    expect numbers_in("{lines}\n{receive("truck-1")}", "until").all(until => until <= ended + 10)
    to_pump += receive("pump-a")
    expect to_pump.lines().count(line => line == "OK") == if sends_stop { 41 } else { 30 }
    expect shows("truck-1", "POUR slab", "state=stopped")
  })
}

test "on a slow disk, a pump that waits for each reply isn't held" {
  with_clock(:real, () => {
    begin_pour(silence_limit: 10)
    set_disk_fault(:slow(1.5s))
    began = time_on("pump-a")
    while time_on("pump-a") < began + 30 {
      wait(1s)
      expect reply_to("pump-a", "BEAT slab") == "OK"
    }

    expect not receive("truck-1").contains("do=hold")
  })
}

type Talker = pump | pump_again | site
type Remark = beat | pumped | done | resume | stop
type DiskState = slow | very_slow | fast | full
data Burst { talker: Talker, remark: Remark, is_long: Bool, disk: DiskState, pauses: Bool }
type Bursts = List<Burst> where it.size <= 10

// What the clients have said, and what truck-1 and truck-2 have been told.
type Watch { heard_at: Int, stopped_at: Int? = none, hold: Int = 1, is_held: Bool = false }

const watched_limit = 5

fn Watch.must_end_by(self) -> Int { min(@heard_at, @stopped_at else @heard_at) + watched_limit }

fn Watch.check(edit self) {
  now = date()
  for line in "{receive("truck-1")}\n{receive("truck-2")}".lines() {
    expect numbers_in(line, "until").all(until => until <= @must_end_by())
    @hold = numbers_in(line, "hold").first() else @hold
    if line.starts_with("LOAD 102") { @is_held = line.contains("do=hold") }
  }

  expect @is_held or now < @must_end_by() + 2
}

fn Watch.play(edit self, burst: Burst) {
  set_disk_fault(
    match burst.disk {
      :fast => :ok
      :slow => :slow(700ms)
      :very_slow => :slow(2s)
      :full => :full
    },
    optional: true,
  )

  // The site's STOP has to wait behind commands of its own.
  line: Text = match (burst.talker, burst.remark) {
    (_, :stop) => "STOP slab\n"
    (:site, _) => "BOND slab 1 2700\n"
    (_, :beat) => "BEAT slab\n"
    (_, :pumped) => "PUMPED 101 500 0\n"
    (_, :done) => "DONE 101 8000 0\n"
    (_, :resume) => "RESUME slab {@hold}\n"
  }

  _ = send_ahead(
    ["pump-a", "pump-a/again", "site-kim"][Int(burst.talker)],
    line.repeat(if burst.is_long { 16 } else { 1 }),
  )
  sent_by = date()
  if burst.remark is :stop {
    @stopped_at = @stopped_at else sent_by
  } else if burst.talker is not :site {
    @heard_at = sent_by
    if burst.remark is :resume { @stopped_at = none }
  }

  if burst.pauses { wait(2s) }
}

fn watch_slab(bursts: [Burst], keeps_beating: Bool) {
  with_clock(:real, () => {
    begin_pour(silence_limit: watched_limit)
    _ = connect("pump-a/again")
    does("pump-a", ["BEAT slab"])
    var watch = Watch { heard_at: date() }
    for burst in bursts {
      watch.play(burst)
      watch.check()
    }

    disk: DiskState = if bursts.last()?.disk is some(last) and last is not :full {
      last
    } else {
      :fast
    }

    for _ in 0..5 {
      if keeps_beating {
        watch.play(Burst { talker: :pump_again, remark: :beat, is_long: false, disk, pauses: true })
      } else {
        wait(2s)
      }

      watch.check()
    }
  })
}

test "whatever the disk does, nobody stays cleared beyond the silence limit of a STOP or a silence" (
  bursts: Bursts,
  keeps_beating: Bool,
) {
  set_time_limit(120s)
  watch_slab(bursts, keeps_beating)
}

test "a STOP that's waiting, or that couldn't be saved, isn't undone by BEATs on another connection" {
  talker: Talker = each(:pump, :site)
  disk: DiskState = each(:very_slow, :full)
  backlog = Burst { talker, remark: :beat, is_long: true, disk, pauses: false }
  watch_slab([backlog, Burst { ..backlog, remark: :stop, is_long: false }], true)
}

test "BEATs that are too far ahead to be read yet still count from when they were sent" {
  set_time_limit(120s)
  with_clock(:real, () => {
    begin_pour(silence_limit: 20)
    set_disk_fault(:slow(5ms))
    at_once = send_ahead("pump-a", "BEAT slab\n".repeat(1_500))
    sent_by = date()
    wait(40s)
    expect numbers_in(receive("truck-1"), "until").all(until => until <= sent_by + 20)
    expect (at_once + receive("pump-a")).lines().count(line => line == "OK") == 1_500

    does("pump-a", ["RESUME slab 2"])
    expect numbers_in(receive("truck-1"), "until").any(until => until >= date() + 19)
  })
}
