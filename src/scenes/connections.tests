// Connections that end, because the client hangs up, has too many, or is there at a shutdown.
import server/scenarios {
  checkpoint, close, send_sigterm, set_disk_fault, start, wait, write_bytes,
}
import ../main {
  begin_pour, connect, does, receive, reply_to, send, send_ahead, shows, time_on, token_of,
  with_server,
}

with scenarios

// ## Hanging up

// Sends a HELLO and this text in one write, on a new connection, and closes it.
fn send_and_hang_up(name: Str, text: Str) {
  _ = send_ahead("{name}/brief", "HELLO {token_of(name)}\n{text}")
  close("{name}/brief")
}

test "a STOP behind other lines is carried out after its sender has hung up" {
  with_server(() => {
    begin_pour()
    set_disk_fault(:slow(1s))
    send_and_hang_up("pump-a", "PUMPED 101 500 0\n{"BEAT slab\n".repeat(5)}STOP slab\n")
    wait(20s)
    expect shows("truck-1", "POUR slab", "state=stopped hold=2")
    expect shows("truck-1", "LOAD 101", "do=hold placed=500")

    send_and_hang_up("site-kim", "TIME\nSTOP slab\n")
    wait(5s)
    expect shows("truck-1", "POUR slab", "state=halted hold=3")
  })
}

test "a STOP isn't carried out if it's cut short, or behind a line that closes the connection" {
  with_server(() => {
    begin_pour()
    set_disk_fault(:slow(1s))
    send_and_hang_up("pump-a", "BEAT slab\nNONSENSE\nSTOP slab\n")
    send_and_hang_up("pump-a", "BEAT slab\nSTOP slab")
    wait(20s)
    expect shows("truck-1", "POUR slab", "state=running hold=1")
  })
}

type PumpLine = beat | pumped | stop | resume | time | show | refused
type Ending = whole | cut_short | nonsense | too_long
type DiskDelay = Int where 0 <= it <= 1_500  // In milliseconds.
type Lingering = Int where 0 <= it <= 4_000  // In milliseconds.
type PumpLines = List<PumpLine> where it.size <= 12

// Each RESUME quotes the latest STOP's hold, so it only works if they're carried out in order.
test "whenever a client hangs up, just the whole lines that it had sent are carried out, in order" (
  lines: PumpLines,
  ending: Ending,
  delay: DiskDelay,
  lingering: Lingering,
) {
  set_time_limit(120s)
  var text = "", hold = 1, is_running = true, placed = 0
  for line in lines {
    if line is :pumped { placed += 100 }
    if line is :stop { hold += 1 }
    if line is :stop | :resume { is_running = line is :resume }
    text.add(match line {
      :beat => "BEAT slab\n"
      :pumped => "PUMPED 101 {placed} 0\n"
      :stop => "STOP slab\r\n"
      :resume => "RESUME slab {hold}\n"
      :time => "TIME\n"
      :show => "SHOW LOAD 102\n"
      :refused => "STOP\n"
    })
  }

  text.add(match ending {
    :whole => ""
    :cut_short => "STOP slab"
    :nonsense => "NONSENSE\nSTOP slab\n"
    :too_long => "STOP slab{" ".repeat(504)}\nSTOP slab\n"
  })

  with_server(() => {
    begin_pour()
    set_disk_fault(:slow(1ms * delay), optional: true)
    sent = write_bytes("pump-a/brief", "HELLO {token_of("pump-a")}\n{text}", 1ms)
    wait(1ms * lingering)
    if not sent.is_closed() { close("pump-a/brief") }

    wait(25s)
    _ = receive("truck-1")
    state = if is_running { "running" } else { "stopped" }
    expect shows("truck-1", "POUR slab", "state={state} hold={hold}")
    expect shows("truck-1", "LOAD 101", "placed={placed}")
  })
}

// ## Too many connections

test "a client's 17th connection replaces its earliest, and nobody else's" {
  with_server(() => {
    begin_pour()
    for i in 2..=16 { _ = connect("truck-1/{i}") }
    for i in 2..=16 { expect time_on("truck-1/{i}") == 0 }
    close("truck-1/16")
    _ = connect("truck-1/16")
    expect time_on("truck-1") == 0

    expect connect("truck-1/17").contains("LOAD 101 do=discharge until=30 ")
    goodbye = write_bytes("truck-1", "", 1s)
    expect goodbye.bytes() == "BYE replaced\n" and goodbye.is_closed()
    for i in 2..=17 { expect send("truck-1/{i}", "TIME") == "OK time=0" }
    expect time_on("truck-2") == 0
  })
}

type ConnectionStep = sign_in | sign_in_thrice | hang_up | send_stops | send_stops_and_hang_up
data Visit { is_site: Bool, step: ConnectionStep, which: u8 }
type Visits = List<Visit> where it.size <= 10

// One client's open connections, from the earliest.
type Seats { name: Text, open: List<Text> = [], made: Int = 0 }

fn Seats.sign_in(edit self) {
  @made += 1
  @open.push("{@name}/{@made}")
  _ = connect("{@name}/{@made}")
  if @open.size > 16 {
    goodbye = write_bytes(@open.remove(0), "", 100ms)
    expect goodbye.bytes().ends_with("BYE replaced\n") and goodbye.is_closed()
  }
}

// The disk is slow, so connections are closed and replaced while their STOPs are waiting.
test "each client keeps its latest 16 open connections, and no STOP that it sent on any is lost" (
  visits: Visits,
) {
  set_time_limit(120s)
  with_server(() => {
    _ = connect("site-kim")
    does("site-kim", ["OPEN slab pump-a 5400 2700 500 30"])
    close("site-kim")
    var clients = [Seats { name: "pump-a" }, Seats { name: "site-kim" }], hold = 1
    for edit seats in clients {
      for _ in 0..15 { seats.sign_in() }
    }

    set_disk_fault(:slow(2s), optional: true)
    for visit in visits {
      edit seats = clients[if visit.is_site { 1 } else { 0 }]
      index = Int(visit.which) % seats.open.size
      if visit.step is :sign_in { seats.sign_in() }
      if visit.step is :sign_in_thrice {
        for _ in 0..3 { seats.sign_in() }
      }

      if visit.step is :send_stops | :send_stops_and_hang_up {
        _ = send_ahead(seats.open[index], "STOP slab\n".repeat(3))
        hold += 3
      }

      if visit.step is :hang_up | :send_stops_and_hang_up { close(seats.open.remove(index)) }
    }

    set_disk_fault(:ok)
    wait(5s)
    expect connect("truck-1").contains(" hold={hold} ")
    for seats in clients {
      for name in seats.open {
        _ = receive(name)  // These include the replies to its STOPs.
        expect reply_to(name, "TIME") == "OK time=0"
      }
    }
  })
}

// ## Shutting down

test "a shutdown doesn't wait for an idle client" {
  with_server(() => {
    _ = connect("truck-1")
    since = checkpoint()
    send_sigterm()
    expect since.exit_codes() == [0]
    expect checkpoint().at - since.at < 1_000
  })
}

test "a shutdown waits for the commands that have arrived, whether or not their sender has gone" {
  with_server(() => {
    begin_pour()
    has_gone = each(false, true)
    set_disk_fault(:slow(700ms))
    _ = send_ahead("pump-a", "BEAT slab\nBEAT slab\nSTOP slab\n")
    if has_gone { close("pump-a") }
    wait(800ms)
    send_sigterm()
    if not has_gone {
      expect receive("pump-a").lines().count(line => line == "OK") == 3
    }

    set_disk_fault(:ok)
    start([])
    expect connect("truck-1/again").contains("state=stopped hold=2")
  })
}

test "a shutdown allows a few seconds more for commands whose connection has already ended" {
  with_server(() => {
    begin_pour()
    set_disk_fault(:slow(700ms))
    send_and_hang_up("pump-a", "{"BEAT slab\n".repeat(5)}STOP slab\n")
    wait(2s)
    send_sigterm()

    set_disk_fault(:ok)
    start([])
    expect connect("truck-1/again").contains("state=stopped hold=2")
  })
}
