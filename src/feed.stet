// Works out which lines a connection still has to be sent. It compares how things stand with what
// was last sent, so a slow client skips ahead, and a new connection is told everything.
import ./board
import ./clearance { is_one_line, is_safe_line, is_safe_text, is_whole_lines }
import ./client { Client }
import ./state { State }
import ./units { Name, Time }

pub type Subject = pour(Name) | warning(Name) | load(Name)

pub type Feed { client: Client, sent: Map<Subject, Text> = Map() }

pub fn Feed.new(client: Client) -> Feed { Feed { client } }

// Has the next catch_up include this subject's line. It has to be a pour or a load that exists.
pub fn Feed.ask_about(edit self, subject: Subject) { @sent[subject] = "" }

// Returns the lines that have changed, and takes them as sent.
pub fn Feed.catch_up(edit self, state: State, now: Time) -> Text {
  claim is_whole_lines(result) and is_safe_text(result, state, now)

  // Whoever the client is, it gets each pour's warning, unless that's what it was last sent.
  claim every name: Name {
    if state.pour_row(name) is some(pour) and board.needs_warning(pour, now) {
      board.warning_line(name, pour, now) is some(line)
        and ((old @sent).get(:warning(name)) == line or has_part(result, line))
    }
  }

  current =
    Map.of(subjects(state, @client, now), subject => (subject, line_about(state, subject, now)))

  // What has ended gets one last line, ahead of whatever takes its place.
  var output = ""
  for subject, _ in @sent {
    if not current.has(subject) {
      line = line_about(state, subject, now)
      proof clearance.one_line_is_safe(line, state, now)
      proof clearance.safe_texts_join(output, line, state, now)
      output.add(line)
    }
  }

  for subject, line in current {
    // Each line is safe by itself, and ends before the next begins.
    invariant is_whole_lines(output) and is_safe_text(output, state, now)
    invariant every key, text in current {
      _rest.has(key) or @sent.get(key) == text or has_part(output, text)
    }

    proof clearance.one_line_is_safe(line, state, now)
    proof clearance.safe_texts_join(output, line, state, now)
    proof adding_keeps_parts(output, line)
    if @sent.get(subject) != line { output.add(line) }
  }

  @sent = current
  output
}

// Everyone hears of every open pour and its warnings. The site also hears of every load, a pump of
// its own pour's, and a truck of its latest.
fn subjects(state: State, client: Client, now: Time) -> List<Subject> {
  claim every name: Name {
    if state.pour_row(name) is some(pour) and board.needs_warning(pour, now) {
      result.has(:warning(name))
    }
  }

  var found = List<Subject>()
  for name in state.open_pour_names() {
    pour = state.pour(name) catch _ { panic("the pour has just been listed") }
    found.push(:pour(name))
    if board.warning_line(name, pour, now) is not none { found.push(:warning(name)) }
    if client.role is :site or client.name == pour.terms.pump {
      if pour.on_pump is some(load) { found.push(:load(load.ticket.id)) }
      for load in pour.queue { found.push(:load(load.ticket.id)) }
    }
  }

  if state.latest_load(client.name) is some(id) { found.push(:load(id)) }
  found
}

fn line_about(state: State, subject: Subject, now: Time) -> Text {
  claim is_one_line(result) and is_safe_line(result, state, now)
  claim if subject is :warning(name)
      and state.pour_row(name) is some(pour)
      and board.needs_warning(pour, now) {
    board.warning_line(name, pour, now) == result
  }

  {
    match subject {
      :pour(name) => board.pour_line(name, state.pour(name), now)
      :warning(name) =>
        board.warning_line(name, state.pour(name), now) else "WARN {name} level=none\n"
      :load(id) => board.load_line(state, id, now)
    }
  } catch _ {
    panic("pours and loads are never removed")
  }
}

// This is `contains`, which is quicker to prove things of when the prover doesn't look inside it.
spec fn has_part(text: [u8], part: [u8]) -> Bool {
  opaque
  text.contains(part)
}

proof fn adding_keeps_parts(text: [u8], line: [u8]) {
  claim has_part(text + line, line)
  claim every earlier: Text {
    if has_part(text, earlier) { has_part(text + line, earlier) }
  }
}
