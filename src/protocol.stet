// Parses a line into a request. README.md describes the protocol.
import ./client { Client }
import ./pour { Report, Terms }
import ./refusal { Refusal }
import ./units { Litres, LitresPerMinute, Name, Patience, Seconds, Time }

pub type Request = time | show_pour(Name) | show_load(Name) | command(Command)

// A request that may change the state.
pub type Command =
  | open(pour: Name, terms: Terms)
  | finish(pour: Name)
  | beat(pour: Name)
  | stop(pour: Name)
  | release(pour: Name, hold: Int)
  | resume(pour: Name, hold: Int)
  | mix(load: Name, pour: Name, litres: Litres, mixed_at: Time)
  | depart(load: Name)
  | arrive(load: Name)
  | cancel(load: Name)
  | call(load: Name)
  | pumped(Report)
  | done(Report)
  | override(pour: Name, deadline: Int)
  | bond(pour: Name, change: Int, bond_time: Seconds)
  | set_clock(Time)

// Returns the token in a connection's first line, which is `HELLO token`.
pub fn parse_hello(line: [u8]) -> Text? {
  ["HELLO", token] = (try line.utf8()).words().list()[..] else return none
  token
}

// Fails with `unknown` if the line doesn't begin with a verb, and `bad` if the rest doesn't fit it.
pub fn parse(line: [u8]) -> Request {
  text = line.utf8() else fail Refusal.unknown
  words = text.words().list()
  verb = words.first() else fail Refusal.unknown
  var args = Arguments { words: words[1..] }
  request: Request = match verb {
    "HELLO" => fail Refusal.turn
    "TIME" => :time
    "SHOW" => match args.word() {
      "POUR" => :show_pour(args.name())
      "LOAD" => :show_load(args.name())
      else => fail Refusal.bad
    }
    else => :command(parse_command(verb, edit args))
  }

  if not args.words.is_empty() { fail Refusal.bad }
  request
}

fn parse_command(verb: Str, edit args: Arguments) -> Command {
  match verb {
    "OPEN" => :open(args.name(), args.terms())
    "FINISH" => :finish(args.name())
    "BEAT" => :beat(args.name())
    "STOP" => :stop(args.name())
    "RELEASE" => :release(args.name(), args.number())
    "RESUME" => :resume(args.name(), args.number())
    "MIX" => :mix(args.name(), args.name(), args.litres(), args.time())
    "DEPART" => :depart(args.name())
    "ARRIVE" => :arrive(args.name())
    "CANCEL" => :cancel(args.name())
    "CALL" => :call(args.name())
    "PUMPED" => :pumped(args.report())
    "DONE" => :done(args.report())
    "OVERRIDE" => :override(args.name(), args.number())
    "BOND" => :bond(args.name(), args.number(), args.seconds())
    "CLOCK" => :set_clock(args.time())
    else => fail Refusal.unknown
  }
}

// The words after the verb that are still to be read. Each method takes the next of them, and fails
// with `bad` if they're missing, malformed or out of range.
type Arguments { words: [Str] }

fn Arguments.word(edit self) -> Str {
  word = @words.first() else fail Refusal.bad
  @words = @words[1..]
  word
}

fn Arguments.name(edit self) -> Name { Name.of(@word()) else fail Refusal.bad }
fn Arguments.number(edit self) -> Int { @word().parse_digits(10) else fail Refusal.bad }
fn Arguments.time(edit self) -> Time { Time.of(@number()) else fail Refusal.bad }
fn Arguments.litres(edit self) -> Litres { Litres.of(@number()) else fail Refusal.bad }
fn Arguments.seconds(edit self) -> Seconds { Seconds.of(@number()) else fail Refusal.bad }

fn Arguments.report(edit self) -> Report { Report { load: @name(), total: @litres(), at: @time() } }

fn Arguments.terms(edit self) -> Terms {
  Terms {
    pump: @pump(),
    mix_life: @seconds(),
    opening_bond_time: @seconds(),
    rate: @rate(),
    silence_limit: @seconds(),
    patience: @patience(),
  }
}

fn Arguments.pump(edit self) -> Name {
  client = Client.named(@word()) else fail Refusal.bad
  if client.role is not :pump { fail Refusal.bad }
  client.name
}

fn Arguments.rate(edit self) -> LitresPerMinute {
  LitresPerMinute.of(@number()) else fail Refusal.bad
}

// OPEN's last word is optional.
fn Arguments.patience(edit self) -> Patience? {
  if @words.is_empty() { return none }
  Patience.of(@number()) else fail Refusal.bad
}
