// Parses a line into a request. README.md describes the protocol.
import ./client { Client }
import ./pour { Report, Terms }
import ./refusal { Refusal }
import ./units { Litres, LitresPerMinute, Name, Patience, Seconds, Time }

pub type Request = time | show_pour(Name) | show_load(Name) | command(Command)

// A request that may change the state.
pub type Command =
  | open(pour: Name, terms: Terms)
  | finish(pour: Name)
  | beat(pour: Name)
  | stop(pour: Name)
  | release(pour: Name, hold: Int)
  | resume(pour: Name, hold: Int)
  | mix(load: Name, pour: Name, litres: Litres, mixed_at: Time)
  | depart(load: Name)
  | arrive(load: Name)
  | cancel(load: Name)
  | call(load: Name)
  | pumped(Report)
  | done(Report)
  | override(pour: Name, deadline: Int)
  | bond(pour: Name, change: Int, bond_time: Seconds)
  | set_clock(Time)

// Returns the token in a connection's first line, which is `HELLO token`.
pub fn parse_hello(line: [u8]) -> Text? {
  ["HELLO", token] = (try line.utf8()).words().list()[..] else return none
  token
}

pub fn parse(line: [u8]) -> Request {
  text = line.utf8() else fail Refusal.unknown
  words = text.words().list()
  match words[..] {
    ["TIME"] => :time
    ["SHOW", "POUR", pour] => :show_pour(parse_name(pour))
    ["SHOW", "LOAD", load] => :show_load(parse_name(load))
    ["OPEN", pour, pump, mix_life, bond_time, rate, silence_limit, ..] => :command(
      :open(parse_name(pour), Terms {
        pump: parse_pump(pump),
        mix_life: parse_seconds(mix_life),
        opening_bond_time: parse_seconds(bond_time),
        rate: parse_rate(rate),
        silence_limit: parse_seconds(silence_limit),
        patience: parse_patience(words[7..]),
      })
    )
    ["FINISH", pour] => :command(:finish(parse_name(pour)))
    ["BEAT", pour] => :command(:beat(parse_name(pour)))
    ["STOP", pour] => :command(:stop(parse_name(pour)))
    ["RELEASE", pour, hold] => :command(:release(parse_name(pour), parse_number(hold)))
    ["RESUME", pour, hold] => :command(:resume(parse_name(pour), parse_number(hold)))
    ["MIX", load, pour, litres, mixed_at] =>
      :command(:mix(parse_name(load), parse_name(pour), parse_litres(litres), parse_time(mixed_at)))
    ["DEPART", load] => :command(:depart(parse_name(load)))
    ["ARRIVE", load] => :command(:arrive(parse_name(load)))
    ["CANCEL", load] => :command(:cancel(parse_name(load)))
    ["CALL", load] => :command(:call(parse_name(load)))
    ["PUMPED", load, total, at] => :command(:pumped(parse_report(load, total, at)))
    ["DONE", load, total, at] => :command(:done(parse_report(load, total, at)))
    ["OVERRIDE", pour, deadline] => :command(:override(parse_name(pour), parse_number(deadline)))
    ["BOND", pour, change, bond_time] =>
      :command(:bond(parse_name(pour), parse_number(change), parse_seconds(bond_time)))
    ["CLOCK", time] => :command(:set_clock(parse_time(time)))
    ["HELLO", ..] => fail Refusal.turn
    [word, ..] if is_verb(word) => fail Refusal.bad
    else => fail Refusal.unknown
  }
}

fn is_verb(word: Str) -> Bool {
  word is "TIME" | "SHOW" | "OPEN" | "FINISH" | "BEAT" | "STOP" | "RELEASE" | "RESUME" | "MIX"
    | "DEPART" | "ARRIVE" | "CANCEL" | "CALL" | "PUMPED" | "DONE" | "OVERRIDE" | "BOND" | "CLOCK"
}

fn parse_name(word: Str) -> Name { Name.of(word) else fail Refusal.bad }
fn parse_number(word: Str) -> Int { word.parse_digits(10) else fail Refusal.bad }
fn parse_time(word: Str) -> Time { Time.of(parse_number(word)) else fail Refusal.bad }
fn parse_litres(word: Str) -> Litres { Litres.of(parse_number(word)) else fail Refusal.bad }
fn parse_seconds(word: Str) -> Seconds { Seconds.of(parse_number(word)) else fail Refusal.bad }

fn parse_report(load: Str, total: Str, at: Str) -> Report {
  Report { load: parse_name(load), total: parse_litres(total), at: parse_time(at) }
}

fn parse_pump(word: Str) -> Name {
  client = Client.named(word) else fail Refusal.bad
  if client.role is not :pump { fail Refusal.bad }
  client.name
}

// OPEN's last word is optional.
fn parse_patience(words: [Str]) -> Patience? {
  match words {
    [] => none
    [word] => Patience.of(parse_number(word)) else fail Refusal.bad
    else => fail Refusal.bad
  }
}

fn parse_rate(word: Str) -> LitresPerMinute {
  LitresPerMinute.of(parse_number(word)) else fail Refusal.bad
}
