// What makes a text safe to send: each `do=discharge` in it is a safe clearance at the given time.
// These are terms for claims, and nothing here runs.
import ./pour { is_safe_to_discharge }
import ./state { State }
import ./units { Name, Time }

// Whether this load is on a pump, and can safely discharge at every second from `now` to `until`.
pub spec fn is_cleared(state: State, id: Name, now: Time, until: Int) -> Bool {
  any name: Name {
    state.pour_row(name) is some(pour)
      and pour.on_pump?.ticket.id == id
      and now < until
      and every time in now..until { is_safe_to_discharge(pour, time) }
  }
}

pub spec fn says_discharge(text: [u8]) -> Bool { text.contains("do=discharge") }

pub spec fn is_safe_line(line: [u8], state: State, now: Time) -> Bool {
  if says_discharge(line) {
    any id: Name {
      any until: Int {
        line.starts_with("LOAD {id} do=discharge until={until} ")
          and is_cleared(state, id, now, until)
      }
    }
  }
}

pub spec fn is_safe_text(text: [u8], state: State, now: Time) -> Bool {
  every line in text.parts('\n') { is_safe_line(line, state, now) }
}

// Whether nothing that's added to the text can become part of one of its lines.
pub spec fn is_whole_lines(text: [u8]) -> Bool { text.size == 0 or text.last() == '\n' }

pub spec fn is_one_line(text: [u8]) -> Bool {
  text.last() == '\n' and not text[..text.size - 1].has('\n')
}

pub proof fn one_line_is_safe(line: [u8], state: State, now: Time) {
  require is_one_line(line), is_safe_line(line, state, now)

  claim is_safe_text(line, state, now)
}

pub proof fn safe_texts_join(first: [u8], second: [u8], state: State, now: Time) {
  require is_whole_lines(first), is_safe_text(first, state, now), is_safe_text(second, state, now)

  claim is_safe_text(first + second, state, now)
}

// Two loads are never cleared for the same pump.
pub proof fn one_truck_on_a_pump(
  state: State,
  a: Name,
  b: Name,
  now: Time,
  a_until: Int,
  b_until: Int,
) {
  require state.is_valid()
  require is_cleared(state, a, now, a_until), is_cleared(state, b, now, b_until)

  claim if state.pump_for(a) == state.pump_for(b) { a == b }
}
