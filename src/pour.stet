// One pour: the work of one pump, from when the site opens it until the site finishes it.
import bytes { Bytes }
import ./load { Load, Ticket }
import ./pump { Pump }
import ./refusal { Refusal }
import ./units { Litres, LitresPerMinute, Name, Patience, Seconds, Time }

// What the site supplies when it opens a pour. These never change, so that a repeated OPEN can be
// compared with them.
pub data Terms {
  pump: Name,
  mix_life: Seconds,  // How long a load stays usable after it's mixed.
  // How long placed concrete can sit and still bond with the next layer. A BOND replaces this, so
  // deadlines have to go by `Pump.bond_time`.
  opening_bond_time: Seconds,
  rate: LitresPerMinute,   // The slowest that the pump is expected to empty a truck.
  silence_limit: Seconds,  // How long the pump may go without a message.
  // How long a free pump waits for a late truck. With none, it waits as long as that takes.
  patience: Patience? = none,
}

pub Terms is Bytes { opening_bond_time as "bond_time" }

// What a pump says of a load: the litres that it has placed so far, and when the last went in.
pub data Report { load: Name, total: Litres, at: Time }

pub type Pour {
  pub readonly terms: Terms,
  pub readonly pump: Pump,
  pub readonly queue: List<Load> = [],  // In the order that they were booked, even if called.
  // Even a load that has ended stays here until its truck is known to have pulled away.
  pub readonly on_pump: Load? = none,
  pub readonly freed_at: Time? = none,  // When the latest DONE was taken. Old data has none.
  // These two count the loads that have left the pump, having placed something.
  pub readonly loads_placed: Int = 0,
  pub readonly litres_placed: Int = 0,
  pub readonly is_finished: Bool = false,
}
  // **One truck.** Only the truck on the pump can be discharging, and it keeps the pump until its
  // DONE. That's also the only time that anything is counted.
  claim every load in @queue { load.stage is not :discharging }
  claim every pub method except [record_done] {
    (if old @on_pump is some(was) { @on_pump?.ticket == was.ticket })
      and @loads_placed == old @loads_placed
      and @litres_placed == old @litres_placed
  }

  // **No copies.** Only booking adds a load, and only dispatch and a DONE hand one back.
  claim every pub method except [book, dispatch, record_done] {
    every id: Name { @count_of(id) == (old self).count_of(id) }
  }
  claim every pub method except [book] {
    every ticket: Ticket {
      if @holds(ticket) { (old self).holds(ticket) }
    }
  }
  claim every pub method {
    if (old self).is_queue_unpoured() { @is_queue_unpoured() }
  }

  // **Order.** Only dispatch puts a truck on the pump, and the rest leave the queue's order alone.
  claim every pub method except [dispatch] {
    if old @on_pump is none { @on_pump is none }
  }
  claim every pub method except [dispatch, book] {
    @queue.size == old @queue.size
      and every i in 0..@queue.size { @queue[i].ticket == (old @queue)[i].ticket }
  }

  claim every pub method except [call] {
    every id: Name {
      if @is_called(id) { (old self).is_called(id) }
    }
  }
  claim every pub method except [record_done] { @freed_at == old @freed_at }

  // **Holds.** It takes a resume to end a hold, and an override to get past a cold joint. A halt
  // has to be lifted first.
  claim every pub method except [resume] {
    if @pump.flow is :running { old @pump.flow is :running }
  }
  claim every pub method except [lift_halt] {
    if old @pump.flow is :halted { @pump.flow is :halted }
  }
  claim every pub method except [override] {
    if (old @pump).is_cold() { @pump.is_cold() }
  }
  claim if @on_pump is not none { @pump.deadline is not none }
  claim every pub method except [record_progress, record_done, override, change_bond_time] {
    if old @pump.deadline is not none { @pump.deadline == old @pump.deadline }
  }

  // **No trickle.** Short of an override or a new bond time, nothing during a hold puts the
  // deadline more than one bond time after the pump stopped running.
  claim every pub method except [override, change_bond_time] {
    if old @pump.flow is not :running {
      @pump.stopped_at == old @pump.stopped_at
        and (@pump.deadline == old @pump.deadline
          or (@pump.stopped_at is some(time)
            and @pump.deadline is some(deadline)
            and deadline <= time + @pump.bond_time))
    }
  }

  // The loads and the pump go by the site's terms.
  claim every load in @queue { load.expires == load.ticket.mixed_at + @terms.mix_life }
  claim if @on_pump is some(load) { load.expires == load.ticket.mixed_at + @terms.mix_life }
  claim @pump.silence_limit == @terms.silence_limit
  claim if @pump.bond_changes == 0 { @pump.bond_time == @terms.opening_bond_time }
  claim every pub method { @terms == old @terms }
  claim every pub method except [change_bond_time] { @keeps_bond_time_of(old self) }
  claim every pub method except [hear_pump, resume] { @pump.last_heard == old @pump.last_heard }
  claim every pub method except [advance] { @pump.now == old @pump.now }
  claim every pub method except [finish] { @is_finished == old @is_finished }

pub Pour is Bytes

pub fn Pour.new(terms: Terms, now: Time) -> Pour {
  Pour { terms, pump: Pump(terms.opening_bond_time, terms.silence_limit, now) }
}

// ## Safeguards
// Each of these can be taken away by just one command.

pub spec fn Pour.keeps_safeguards_of(self, was: Pour) -> Bool {
  @keeps_truck_of(was)
    and @keeps_hold_of(was)
    and @keeps_halt_of(was)
    and @keeps_cold_joint_of(was)
    and @keeps_turns_of(was)
    and @keeps_bond_time_of(was)
}

// A truck's use of the pump, which only a DONE can end.
pub spec fn Pour.keeps_truck_of(self, was: Pour) -> Bool {
  if was.on_pump is some(load) { @on_pump?.ticket == load.ticket }
}

// A hold, which only a RESUME can end.
pub spec fn Pour.keeps_hold_of(self, was: Pour) -> Bool {
  if was.pump.flow is not :running { @pump.flow is not :running }
}

// A halt, which only a RELEASE can lift.
pub spec fn Pour.keeps_halt_of(self, was: Pour) -> Bool {
  if was.pump.flow is :halted { @pump.flow is :halted }
}

// A cold joint, which only an OVERRIDE can accept.
pub spec fn Pour.keeps_cold_joint_of(self, was: Pour) -> Bool {
  if was.pump.is_cold() { @pump.is_cold() }
}

// A load's wait for its turn, which only a CALL can end.
pub spec fn Pour.keeps_turns_of(self, was: Pour) -> Bool {
  every id: Name {
    if @is_called(id) { was.is_called(id) }
  }
}

// The bond time, which only a BOND can replace.
pub spec fn Pour.keeps_bond_time_of(self, was: Pour) -> Bool {
  @pump.bond_time == was.pump.bond_time and @pump.bond_changes == was.pump.bond_changes
}

// ## Time passing, and the end of the pour

pub fn Pour.advance(edit self, to: Time) { @pump.advance(to) }

pub spec fn Pour.has_loads(self) -> Bool { @on_pump is not none or @queue.size > 0 }

pub fn Pour.finish(edit self) {
  claim succeeds == not (old self).has_loads()

  if @on_pump is not none or not @queue.is_empty() { fail Refusal.busy }
  @is_finished = true
}

// ## The pump

pub fn Pour.hear_pump(edit self, at: Time) { @pump.hear(at) }
pub fn Pour.stop(edit self) { @pump.stop() }
pub fn Pour.halt(edit self) { @pump.halt() }

pub fn Pour.lift_halt(edit self, hold: Int) {
  claim if hold != old @pump.hold { fails and @pump == old @pump }

  @pump.lift_halt(hold)
}

pub fn Pour.resume(edit self, hold: Int, heard_at: Time) {
  claim if hold != old @pump.hold or (old @pump).is_cold() { fails and @pump == old @pump }

  @pump.resume(hold, heard_at)
}

pub fn Pour.override(edit self, deadline: Int) {
  claim if old @pump.deadline != deadline { fails and @pump == old @pump }

  @pump.override(deadline)
}

pub fn Pour.change_bond_time(edit self, change: Int, bond_time: Seconds) {
  @pump.change_bond_time(change, bond_time)
}

// ## Loads

// How many of the loads in the queue and on the pump have this ID.
pub spec fn Pour.count_of(self, id: Name) -> Int {
  @queue.count(load => load.ticket.id == id) + if @on_pump?.ticket.id == id { 1 } else { 0 }
}

pub spec fn Pour.holds(self, ticket: Ticket) -> Bool {
  @on_pump?.ticket == ticket or any load in @queue { load.ticket == ticket }
}

pub spec fn Pour.is_called(self, id: Name) -> Bool {
  any load in @queue { load.ticket.id == id and load.call_number is not none }
}

pub spec fn Pour.is_queue_unpoured(self) -> Bool {
  every load in @queue { load.placed == 0 }
}

pub fn Pour.load(self, id: Name) -> Load? {
  if @on_pump is some(load) and load.ticket.id == id { return load }
  @queue.first_where(load => load.ticket.id == id)
}

pub fn Pour.book(edit self, ticket: Ticket) {
  claim if succeeds { @queue == old @queue + [Load(ticket, @terms.mix_life)] }
  claim if succeeds {
    every id: Name {
      @count_of(id) == (old self).count_of(id) + if id == ticket.id { 1 } else { 0 }
    }
  }

  claim every other: Ticket {
    if @holds(other) { other == ticket or (old self).holds(other) }
  }

  if ticket.mixed_at > @pump.now { fail Refusal.future }
  @queue.push(Load(ticket, @terms.mix_life))
}

fn Pour.load_to_edit(edit self, id: Name) -> edit Load fails Refusal {
  if edit @on_pump is some(load) and load.ticket.id == id { return load }
  edit load = @queue.first_where(load => load.ticket.id == id) else fail Refusal.missing
  load
}

pub fn Pour.depart(edit self, id: Name) { @load_to_edit(id).depart() }
pub fn Pour.arrive(edit self, id: Name) { @load_to_edit(id).arrive() }
pub fn Pour.cancel(edit self, id: Name) { @load_to_edit(id).cancel() }

pub fn Pour.call(edit self, id: Name) {
  claim every other: Name {
    if other != id and @is_called(other) { (old self).is_called(other) }
  }

  latest = @queue.filter_map(load => load.call_number).max() else 0
  @load_to_edit(id).call(latest + 1)
}

// Returns a queued load's place in line, from 1. The called loads come first, in the order of their
// calls.
pub fn Pour.place_of(self, id: Name) -> Int? {
  index = try @queue.find_where(load => load.ticket.id == id)
  match @queue[index].call_number {
    some(own) => @queue.count(load => load.call_number is some(number) and number <= own)
    none => index + 1 + @queue[index..].count(load => load.call_number is not none)
  }
}

// ## Discharging

// Whether what's left in the truck could be pumped before the mix expires, starting at any point in
// the second `time`.
spec fn can_be_emptied(load: Load, terms: Terms, time: Int) -> Bool {
  seconds_left = load.ticket.mixed_at + terms.mix_life - (time + 1)
  (load.ticket.litres - load.placed) * 60 <= seconds_left * terms.rate
}

// The loads that keep their places in the queue, in order.
spec fn usable_loads(pour: Pour) -> [Load] {
  pour.queue.filter(
    load => load.stage is :mixing | :travel | :waiting
      and can_be_emptied(load, pour.terms, pour.pump.now)
  )
}

// Whether the patience has run out since the latest DONE, or the warning is near or worse.
spec fn is_out_of_patience(pour: Pour) -> Bool {
  pour.terms.patience is some(patience)
    and pour.freed_at is some(freed_at)
    and (freed_at + patience <= pour.pump.now
      or (pour.pump.deadline is some(deadline)
        and 2 * (deadline - pour.pump.now) <= pour.pump.bond_time + 1))
}

spec fn patience_allows_passing(pour: Pour, late: Load) -> Bool {
  is_out_of_patience(pour)
    or (pour.terms.patience is not none and pour.freed_at is not none and late.times_passed > 0)
}

// Whether the load at this index of the line is to get the pump now. That's the earliest call, or
// with no calls, the first load that has arrived, if it may pass all those ahead of it.
spec fn is_due(pour: Pour, line: [Load], index: Int) -> Bool {
  pour.on_pump is none
    and pour.pump.flow is :running
    and line.get(index) is some(load)
    and load.stage is :waiting
    and every at, other in line {
      match (load.call_number, other.call_number) {
        (some(own), some(number)) => own < number or (own == number and index <= at)
        (some(_), none) => true
        (none, some(_)) => false
        (none, none) =>
          at >= index or (other.stage is not :waiting and patience_allows_passing(pour, other))
      }
    }
}

// Whether that load has the pump, and the rest keep their order, with one more pass for each that
// was booked before it.
spec fn Pour.has_admitted(self, line: [Load], index: Int) -> Bool {
  @on_pump is some(load)
    and load.ticket == line.get(index)?.ticket
    and load.stage is :discharging
    and @queue.size == line.size - 1
    and every at, kept in @queue {
      if at < index { kept.is_passed_again(line[at]) } else { kept == line[at + 1] }
    }
}

// Whether a running pump stands free, with a truck waiting, when the patience is at an end.
pub spec fn Pour.stands_idle(self) -> Bool {
  @on_pump is none
    and @pump.flow is :running
    and is_out_of_patience(self)
    and any load in @queue { load.stage is :waiting }
}

// Rejects the loads that can't be emptied in time, and then gives the pump to the next truck if it
// may have it. Returns the rejected loads that have left the queue.
pub fn Pour.dispatch(edit self) -> List<Load> {
  // A usable load gets the pump exactly when it's due.
  spec line = usable_loads(old self)
  claim every index in 0..line.size {
    if is_due(old self, line, index) { @has_admitted(line, index) }
  }

  claim if every index in 0..line.size { not is_due(old self, line, index) } {
    @on_pump?.ticket == (old @on_pump)?.ticket and @queue == line
  }

  // Short of a call, no truck that's on site is passed, nor any in a pour without patience.
  claim if old @on_pump is none and @on_pump is some(next) {
    any index, load in line {
      load.ticket == next.ticket
        and (load.call_number is not none or every at in 0..index {
          line[at].stage is :mixing | :travel and @terms.patience is not none
        })
    }
  }

  // Whoever gets the pump can safely begin at once, and it isn't left idle.
  claim if old @on_pump is none and @on_pump is not none { is_safe_to_discharge(self, @pump.now) }
  claim not @stands_idle()

  // The first deadline is one bond time after the first truck gets the pump.
  claim if old @pump.deadline is none and @pump.deadline is some(deadline) {
    @on_pump is not none and deadline == @pump.now + @pump.bond_time
  }

  // Each load either stays or is returned, and one that's returned has placed nothing.
  claim every id: Name {
    @count_of(id) + result.count(load => load.ticket.id == id) == (old self).count_of(id)
  }

  claim every load in result { (old self).holds(load.ticket) }
  claim if (old self).is_queue_unpoured() {
    every load in result { load.placed == 0 }
  }

  rejected = @drop_rejected()
  @admit_next()
  rejected
}

fn Pour.drop_rejected(edit self) -> List<Load> {
  claim @queue == usable_loads(old self)
  claim every id: Name {
    @count_of(id) + result.count(load => load.ticket.id == id) == (old self).count_of(id)
  }

  claim every load in result { (old self).holds(load.ticket) }
  claim if (old self).is_queue_unpoured() {
    every load in result { load.placed == 0 }
  }

  now = @pump.now
  rate = @terms.rate
  if edit @on_pump is some(load) { load.reject_if_too_late(now, rate) }
  var rejected = @queue.filter(load => not load.is_usable(now, rate))
  @queue.retain(load => load.is_usable(now, rate))
  for edit load in rejected { load.reject_if_too_late(now, rate) }
  rejected
}

fn Pour.admit_next(edit self) {
  proved require every load in @queue { not load.has_ended() }

  if @pump.flow is not :running or @on_pump is not none { return }
  if @find_next() is some(index) { @admit(index) }
}

fn Pour.admit(edit self, index: Int) {
  proved require @on_pump is none, @queue.get(index)?.stage == :waiting

  claim @has_admitted(old @queue, index)
  claim @on_pump?.placed == (old @queue)[index].placed
  claim every id: Name { @count_of(id) == (old self).count_of(id) }
  claim every ticket: Ticket {
    if @holds(ticket) { (old self).holds(ticket) }
  }

  claim @pump.deadline == (old @pump.deadline else old @pump.now + @pump.bond_time)
  claim @pump.flow == old @pump.flow and @pump.now == old @pump.now
  claim @pump.last_heard == old @pump.last_heard
  claim @keeps_turns_of(old self) and @keeps_bond_time_of(old self)
  claim if (old self).is_queue_unpoured() { @is_queue_unpoured() }

  for at in 0..index { @queue[at].record_pass() }

  var next = @queue.remove(index)
  next.begin_discharge()
  @pump.start_deadline()
  @on_pump = next
}

// Returns the index in the queue of the load that may have a free pump now.
fn Pour.find_next(self) -> Int? {
  proved require @on_pump is none, @pump.flow is :running
  proved require every load in @queue { not load.has_ended() }

  claim if result is some(index) { is_due(self, @queue, index) }
  claim every index in 0..@queue.size {
    if is_due(self, @queue, index) { result == index }
  }

  if @queue.filter_map(load => load.call_number).min() is some(earliest) {
    return @queue.find_where(load => load.call_number == earliest)
  }

  index = try @queue.find_where(load => load.stage is :waiting)
  if index == 0 or @has_waited_enough_for(@queue[..index]) { index } else { none }
}

fn Pour.has_waited_enough_for(self, late: [Load]) -> Bool {
  patience = @terms.patience else return false
  freed_at = @freed_at else return false  // The first load primes the line, so it's waited for.
  @pump.now - freed_at >= patience
    or @pump.warning() is some(:near | :urgent)
    or late.all(load => load.times_passed > 0)
}

// Whether no harm can come of the truck on the pump discharging during the second `time`.
pub spec fn is_safe_to_discharge(pour: Pour, time: Int) -> Bool {
  pour.on_pump is some(load)
    and load.stage is :discharging
    and time < load.ticket.mixed_at + pour.terms.mix_life
    and can_be_emptied(load, pour.terms, time)
    and pour.pump.flow is :running
    and time - pour.pump.last_heard < pour.terms.silence_limit
    and pour.pump.deadline is some(deadline)
    and time < deadline
}

// If the truck on the pump may discharge at this time, returns the second at which it has to stop
// unless it's cleared for longer. So a truck that's cut off from the server still stops in time.
pub fn Pour.cleared_until(self, now: Time) -> Int? {
  claim (result is not none) == is_safe_to_discharge(self, now)
  claim if result is some(until) {
    now < until and every time in now..until { is_safe_to_discharge(self, time) }
  }

  load = try @on_pump
  if load.stage is not :discharging or @pump.flow is not :running { return none }
  until = min(load.too_late_at(@terms.rate), @pump.runs_until())
  if now < until { until } else { none }
}

// More concrete moves the deadline, unless its load was rejected, the deadline had passed, or the
// pump is held and had stopped running by the time that it went in.
spec fn deadline_after(pour: Pour, report: Report) -> Int? {
  load = try pour.on_pump
  before = try pour.pump.deadline
  is_fresh = report.total > load.placed and load.stage is :discharging and pour.pump.now < before
  was_running = pour.pump.flow is :running or report.at <= (pour.pump.stopped_at else -1)
  if is_fresh and was_running { max(before, report.at + pour.pump.bond_time) } else { before }
}

pub fn Pour.record_progress(edit self, report: Report) {
  // Only a report of more concrete moves the deadline, to one bond time after that went in.
  claim @pump.deadline == old @pump.deadline
    or (old @on_pump is some(was)
      and report.total > was.placed
      and @pump.deadline == report.at + @pump.bond_time)

  claim if succeeds { @pump.deadline == deadline_after(old self, report) }

  var load = @on_pump else fail Refusal.turn
  if load.ticket.id != report.load { fail Refusal.turn }
  if report.at > @pump.now { fail Refusal.future }

  // Concrete from a rejected load is counted, but it doesn't keep the surface alive.
  is_fresh = report.total > load.placed and load.stage is :discharging
  load.record_total(report.total)
  @on_pump = load
  if is_fresh { @pump.record_fresh_concrete(report.at) }
}

// Takes a load's last report, frees the pump, counts the load and returns it.
pub fn Pour.record_done(edit self, report: Report) -> Load {
  // Only the load on the pump is counted, and it's then gone, so a repeat is refused.
  claim if succeeds {
    (old @on_pump)?.ticket == result.ticket
      and result.ticket.id == report.load
      and result.placed == report.total
      and @on_pump is none
      and @freed_at == @pump.now
      and @litres_placed == old @litres_placed + report.total
      and @loads_placed == old @loads_placed + if report.total > 0 { 1 } else { 0 }
  } else {
    @on_pump?.ticket == (old @on_pump)?.ticket and @litres_placed == old @litres_placed
  }

  claim if succeeds { @pump.deadline == deadline_after(old self, report) }

  @record_progress(report)
  var load = @on_pump else panic("its progress has just been recorded")
  if report.total < load.placed { fail Refusal.conflict }
  load.end_discharge()
  @on_pump = none
  @freed_at = @pump.now
  @litres_placed += load.placed
  if load.placed > 0 { @loads_placed += 1 }
  load
}
