// Plays two random pours that share their trucks, with repeated, late, out-of-turn and misdirected
// messages and with reconnections. What the clients are told has to match a plain model, which uses
// none of the server's rules.
import sim
import ./commands
import ./protocol

const mix_life = 300
const first_bond_time = 90
const litres_per_second = 10
const silence_limit = 30
const truck_litres = 400
const truck_count = 5
const pour_names: List<Text> = ["slab", "wall"]
const patiences: List<Int?> = [none, 0, 10, 30, 1000]

// Loads are numbered, and the trucks take turns to carry them.
type Message =
  | mix(load: Int, at: Int)
  | depart(load: Int)
  | arrive(load: Int)
  | cancel(load: Int)
  | call(load: Int)
  | pumped(load: Int, total: Int, at: Int)
  | done(load: Int, total: Int, at: Int)
  | beat
  | stop
  | site_stop
  | release(hold: Int)
  | resume(hold: Int)
  | override(deadline: Int)
  | bond(change: Int, time: Int)
  | clock(time: Int)

fn truck_of(load: Int) -> Text { "truck-{load % truck_count}" }

fn Message.sender_and_line(self, pour: Str) -> (Text, Text) {
  pump = "pump-{pour}"
  match self {
    :mix(load, at) => (truck_of(load), "MIX {load} {pour} {truck_litres} {at}")
    :depart(load) => (truck_of(load), "DEPART {load}")
    :arrive(load) => (truck_of(load), "ARRIVE {load}")
    :cancel(load) => ("site-kim", "CANCEL {load}")
    :call(load) => ("site-kim", "CALL {load}")
    :pumped(load, total, at) => (pump, "PUMPED {load} {total} {at}")
    :done(load, total, at) => (pump, "DONE {load} {total} {at}")
    :beat => (pump, "BEAT {pour}")
    :stop => (pump, "STOP {pour}")
    :site_stop => ("site-kim", "STOP {pour}")
    :release(hold) => ("site-kim", "RELEASE {pour} {hold}")
    :resume(hold) => (pump, "RESUME {pour} {hold}")
    :override(deadline) => ("site-kim", "OVERRIDE {pour} {deadline}")
    :bond(change, time) => ("site-kim", "BOND {pour} {change} {time}")
    :clock(time) => ("site-kim", "CLOCK {time}")
  }
}

// ## The model

type Trip {
  load: Int,
  mixed_at: Int,
  has_departed: Bool = false,
  has_arrived: Bool = false,
  is_rejected: Bool = false,
  is_gone: Bool = false,
  placed: Int = 0,
  passes: Int = 0,
}

// One pour.
type Model {
  name: Text,
  patience: Int?,
  now: Int = 0,
  trips: List<Trip> = [],
  calls: List<Int> = [],
  freed_at: Int? = none,
  on_pump: Int? = none,
  is_held: Bool = true,
  is_halted: Bool = false,
  hold: Int = 1,
  ran_until: Int = 0,
  heard_at: Int = 0,
  fresh_at: Int? = none,
  bond_times: List<Int> = [],  // One for each change.
  joint_at: Int? = none,       // The deadline that has passed, until it's overridden.
}

fn Model.bond_time(self) -> Int { @bond_times.last() else first_bond_time }
fn Model.deadline(self) -> Int? { @joint_at else @fresh_at.map(at => at + @bond_time()) }
fn Model.is_cold(self) -> Bool { @joint_at is not none }

fn Model.trip(edit self, load: Int) -> edit Trip? { @trips.first_where(trip => trip.load == load) }

fn Model.apply(edit self, message: Message) {
  match message {
    :mix(load, at) => @trips.push(Trip { load, mixed_at: at })
    :depart(load) => if edit @trip(load) is some(trip) { trip.has_departed = true }
    :arrive(load) => if edit @trip(load) is some(trip) { trip.has_arrived = trip.has_departed }
    :cancel(load) => if edit @trip(load) is some(trip) { trip.is_rejected = true }
    :call(load) => if @line().any(trip => trip.load == load and trip.has_arrived) {
      @calls.push_unique(load)
    }
    :pumped(load, total, at) => @report(load, total, at, is_last: false)
    :done(load, total, at) => @report(load, total, at, is_last: true)
    :beat => @heard_at = @now
    :stop => @begin_hold()
    :site_stop => {
      @begin_hold()
      @is_halted = true
    }
    :release(hold) => if hold == @hold { @is_halted = false }
    :resume(hold) => if hold == @hold and not @is_cold() and not @is_halted {
      @is_held = false
      @heard_at = @now
    }
    :override(deadline) => if @joint_at == deadline {
      @joint_at = none
      @fresh_at = @now
    }
    :bond(change, time) => if change == @bond_times.size + 1 { @change_bond_time(time) }
    :clock(time) => @now = max(@now, time)
  }

  @settle()
}

fn Model.change_bond_time(edit self, time: Int) {
  if @joint_at is some(joint) and @fresh_at is some(at) {
    later = joint + time - @bond_time()
    @joint_at = if joint < later <= @now { later } else { min(joint, at + time) }
  }

  @bond_times.push(time)
}

fn Model.begin_hold(edit self) {
  if not @is_held { @ran_until = min(@now, @heard_at + silence_limit) }
  @is_held = true
  @hold += 1
}

fn Model.report(edit self, load: Int, total: Int, at: Int, is_last: Bool) {
  is_repeat = @trips.any(trip => trip.load == load and trip.is_gone and trip.placed == total)
  if is_last and is_repeat { @heard_at = @now }
  if @on_pump != load { return }
  is_cold = @is_cold()
  edit trip = @trips.first_where(trip => trip.load == load) else panic("it's on the pump")
  if is_last and total < trip.placed { return }
  is_trickle = @is_held and at > @ran_until
  is_fresh = total > trip.placed and not trip.is_rejected and not is_cold and not is_trickle
  trip.placed = max(trip.placed, total)
  trip.is_gone = is_last
  if is_fresh and @fresh_at is some(before) { @fresh_at = max(before, at) }
  if is_last {
    @on_pump = none
    @freed_at = @now
  }

  @heard_at = @now
}

fn Model.settle(edit self) {
  if @deadline() is some(deadline) and deadline <= @now { @joint_at = deadline }
  if not @is_held and (@now - @heard_at >= silence_limit or @is_cold()) { @begin_hold() }
  for edit trip in @trips {
    seconds_needed = (truck_litres - trip.placed) / litres_per_second
    if @now + seconds_needed >= trip.mixed_at + mix_life { trip.is_rejected = true }
    if trip.is_rejected and @on_pump != trip.load { trip.is_gone = true }
  }

  if @is_held or @on_pump is not none { return }
  line = @line()
  place = line.find_where(trip => trip.has_arrived) else return
  if place > 0 and not @is_tired_of(line[..place]) { return }
  for edit trip in @trips {
    if trip.load == line[place].load { break }
    if not trip.is_gone { trip.passes += 1 }
  }

  @on_pump = line[place].load
  @fresh_at = @fresh_at else @now
}

// The loads in the queue, from the front.
fn Model.line(self) -> List<Trip> {
  @trips
    .filter(trip => not trip.is_gone and @on_pump != trip.load)
    .sorted_by(trip => @calls.find(trip.load) else @calls.size)
}

fn Model.is_tired_of(self, late: [Trip]) -> Bool {
  @patience is some(patience)
    and @freed_at is some(freed_at)
    and (@now >= freed_at + patience
      or @warning() is "near" | "urgent"
      or late.all(trip => trip.passes > 0))
}

fn Model.instruction(self, trip: Trip) -> Str {
  if trip.is_gone or trip.is_rejected or trip.placed == truck_litres { return "leave" }
  if @is_held { return "hold" }
  if @on_pump == trip.load { return "discharge" }
  if trip.has_arrived { "wait" } else { "proceed" }
}

// The first second at which a truck that's discharging would be held or rejected, if nothing more
// were heard.
fn Model.until(self, trip: Trip) -> Int {
  var later = copy self
  while later.instruction(later.trip(trip.load) else panic("it's on the pump")) == "discharge" {
    later.apply(:clock(later.now + 1))
  }

  later.now
}

fn Model.warning(self) -> Str {
  age = @now - (@fresh_at else return "none")
  if @is_cold() { return "cold" }
  if 4 * (age + 1) > 3 * @bond_time() { return "urgent" }
  if 2 * (age + 1) > @bond_time() { return "near" }
  if @is_held { "interrupted" } else { "none" }
}

// The pours have only the clock, the trucks and the loads' IDs in common.
fn apply_to_site(edit models: List<Model>, pour: Str, message: Message) {
  if message is :mix(load, _) {
    trips = models.flat_map(model => model.trips)
    is_busy = trips.any(trip => truck_of(trip.load) == truck_of(load) and not trip.is_gone)
    if is_busy or trips.any(trip => trip.load == load) { return }
  }

  is_for_any_pour = message is :clock(_) | :depart(_) | :arrive(_) | :cancel(_) | :call(_)
  for edit model in models {
    if is_for_any_pour or model.name == pour { model.apply(message) }
  }
}

fn Model.pick_bond(self) -> Message {
  :bond(@bond_times.size + sim.one_of([0, 1, 1, 1, 2]), sim.one_of([1, 30, 61, 90, 90, 120, 200]))
}

// Mostly picks a message that makes sense now, so that pours get somewhere.
fn Model.pick_message(self, loads_booked: Int) -> Message {
  open_loads = @trips.filter(trip => not trip.is_gone).map(trip => trip.load)
  any_load = if open_loads.is_empty() { 0 } else { sim.one_of(open_loads) }
  pumping = if Sim.below(5) > 0 { @on_pump else any_load } else { any_load }
  total = 100 * Sim.below(5)
  lately = max(@now - Sim.below(20), 0)
  match Sim.below(27) {
    0..=2 => :mix(loads_booked + Sim.below(truck_count), max(@now - 30 * Sim.below(11), 0))
    3..=5 => :depart(any_load)
    6..=8 => :arrive(any_load)
    9 => :cancel(any_load)
    10..=11 => :pumped(pumping, total, lately)
    12..=13 => :done(pumping, total, lately)
    14 => :beat
    15 => :stop
    16..=18 => :resume(@hold)
    19 => :override(@deadline() else @bond_time())
    20 => if Sim.below(2) == 0 { :site_stop } else { :resume(@hold) }
    21..=22 => :release(@hold)
    23 => :call(any_load)
    24 => @pick_bond()
    else => :clock(@now + sim.one_of([1, 9, 10, 29, 30]))
  }
}

// Keeps the pump going and the queue long, so that trucks often come out of order.
fn Model.pick_busy_message(self) -> Message {
  if @joint_at is some(deadline) { return :override(deadline) }
  if @is_held and Sim.below(2) == 0 { return :resume(@hold) }
  line = @line()
  if line.size < 3 or Sim.below(10) == 0 {
    return :mix(truck_count * @trips.size + Sim.below(truck_count), @now)
  }

  trip = sim.one_of(line)
  match Sim.below(17) {
    0..=4 => if trip.has_departed { :arrive(trip.load) } else { :depart(trip.load) }
    5..=7 => :done(@on_pump else trip.load, truck_litres, max(@now - Sim.below(40), 0))
    8..=9 => :beat
    10 => :call(trip.load)
    11 => if Sim.below(3) == 0 { :stop } else { :call(trip.load) }
    12 => @pick_bond()
    else => :clock(@now + sim.one_of([1, 9, 10]))
  }
}

// Changes the bond time often, so that a cold joint may see several changes before its override.
fn Model.pick_changeable_message(self, history: [Message]) -> Message {
  match Sim.below(7) {
    0..=1 => @pick_bond()
    2 if not history.is_empty() => sim.one_of(history.last_items(24))
    3 if @is_cold() => :clock(@now + 30)
    else => @pick_busy_message()
  }
}

// Returns a pour and a message for it. Some were meant for the other pour, so that one pump speaks
// of the other's load.
fn pick_step(models: [Model]) -> (Text, Message) {
  model = sim.one_of(models)
  pour = if Sim.below(10) == 0 { sim.one_of(pour_names) } else { model.name }
  (pour, model.pick_message(models.sum(each_model => each_model.trips.size)))
}

// ## The clients

// The last line that a client was sent about each thing, under a key such as "LOAD 7".
type Screen { feed: Feed, lines: Map<Text, Text> = Map() }

fn Screen.connect(name: Str) -> Screen { Screen { feed: Feed(client_named(name)) } }

fn Screen.refresh(edit self, state: State) {
  for line in @feed.catch_up(state, state.now).lines() {
    @lines[line.words().list()[..2].join(" ")] = line
  }
}

fn Screen.shows(self, key: Str, field: Str) -> Bool {
  @lines.get(key) is some(line) and line.words().has(field)
}

fn Screen.check(self, name: Str, model: Model) {
  pour = "POUR {model.name}"
  counted = model.trips.filter(trip => trip.is_gone and trip.placed > 0)
  expect @shows(pour, "placed={counted.sum(trip => trip.placed)}")
  expect @shows(pour, "loads={counted.size}") and @shows(pour, "hold={model.hold}")
  expect @shows(pour, "state=running") == not model.is_held
  expect @shows(pour, "state=cold") == model.is_cold()
  expect @shows(pour, "state=halted") == (model.is_halted and not model.is_cold())
  if model.deadline() is some(deadline) { expect @shows(pour, "deadline={deadline}") }
  for field in ["bond={model.bond_time()}", "changes={model.bond_times.size}"] {
    expect @shows(pour, field) == not model.bond_times.is_empty()
  }

  warning = "WARN {model.name}"
  if model.warning() != "none" or @lines.has(warning) {
    expect @shows(warning, "level={model.warning()}")
  }

  line = model.line()
  for trip in model.trips {
    key = "LOAD {trip.load}"
    is_concerned = ["site-kim", "pump-{model.name}", truck_of(trip.load)].has(name)
    if not is_concerned { expect not @lines.has(key) }
    if (is_concerned and not trip.is_gone) or @lines.has(key) {
      expect @shows(key, "do={model.instruction(trip)}")
      if model.instruction(trip) == "discharge" { expect @shows(key, "until={model.until(trip)}") }
      if line.find(trip) is some(index) { expect @shows(key, "place={index + 1}") }
      if trip.passes > 0 {
        expect @shows(key, "passed={trip.passes}")
      } else {
        expect @lines.get(key) is some(text) and not text.contains("passed=")
      }
    }
  }

  expect @lines.count((key, _) => @shows(key, "do=discharge") and @shows(key, "pour={model.name}"))
    <= 1
}

fn client_named(name: Str) -> Client { Client.named(name) else panic("it has no role") }

// A refused command changes nothing.
fn send(edit state: State, sender: Str, line: Str) {
  :command(command) = protocol.parse(line) else panic("it isn't a command")
  var draft = copy state
  commands.run(edit draft, client_named(sender), command, state.now) catch _ { return }
  state = draft
}

fn open(edit state: State, model: Model) {
  terms = "{mix_life} {first_bond_time} {60 * litres_per_second} {silence_limit}"
  patience = model.patience.map(seconds => "{seconds}") else ""
  send(edit state, "site-kim", "OPEN {model.name} pump-{model.name} {terms} {patience}")
}

// Sends a message to the server, and applies it to the model.
fn play(edit state: State, edit models: List<Model>, pour: Str, message: Message) {
  (sender, line) = message.sender_and_line(pour)
  send(edit state, sender, line)
  apply_to_site(edit models, pour, message)
}

// The parameter is only there to have this run many times, with other choices each time.
test "what every client is told matches the model, whatever is repeated, late or reconnected" (
  _run: u64,
) {
  set_time_limit(120s)
  var state = State.new(), history = List<(Text, Message)>()
  var models = pour_names.map(name => Model { name, patience: sim.one_of(patiences) })
  for model in models { open(edit state, model) }

  names: List<Text> = ["site-kim", "pump-slab", "pump-wall"] + List.filled_by(truck_count, truck_of)
  var screens = names.map(name => Screen.connect(name))

  for _ in 0..400 {
    is_repeat = not history.is_empty() and Sim.below(4) == 0
    (pour, message) = if is_repeat { sim.one_of(history.last_items(24)) } else { pick_step(models) }

    history.push((pour, message))
    play(edit state, edit models, pour, message)

    for i, name in names {
      if Sim.below(20) == 0 { screens[i] = Screen.connect(name) }
      if i > 0 and Sim.below(2) == 0 { continue }  // All but the site are sometimes slow to read.
      screens[i].refresh(state)
      for model in models { screens[i].check(name, model) }
    }
  }
}

test "in a busy pour with late trucks and calls, the order matches the model" (_run: u64) {
  set_time_limit(120s)
  for patience in patiences {
    var state = State.new(), models: List<Model> = [Model { name: "slab", patience }]
    var screen = Screen.connect("site-kim")
    open(edit state, models[0])
    for _ in 0..300 {
      message = models[0].pick_busy_message()
      play(edit state, edit models, "slab", message)
      screen.refresh(state)
      screen.check("site-kim", models[0])
    }
  }
}

test "when the bond time keeps changing, deadlines and holds match the model" (_run: u64) {
  set_time_limit(120s)
  var state = State.new(), history = List<Message>(), screen = Screen.connect("site-kim")
  var models: List<Model> = [Model { name: "slab", patience: sim.one_of(patiences) }]
  for _ in 0..400 {
    open(edit state, models[0])  // After the first, these are repeats.
    message = models[0].pick_changeable_message(history)
    history.push(message)
    play(edit state, edit models, "slab", message)
    screen.refresh(state)
    screen.check("site-kim", models[0])
  }
}
