// The lines that tell a client how things stand.
import ./load { Load, Stage }
import ./pour { Pour }
import ./units { Name }

pub fn pour_line(name: Name, pour: Pour) -> Text {
  state = if pour.is_finished { "finished" } else { pour.pump.flow.name }
  "POUR {name} pump={pour.terms.pump} state={state} hold={pour.pump.hold}\n"
}

pub fn load_line(load: Load) -> Text {
  ticket = load.ticket
  "LOAD {ticket.id} pour={ticket.pour} truck={ticket.truck} stage={stage_text(load.stage)}"
    + " litres={ticket.litres} expires={load.expires}\n"
}

fn stage_text(stage: Stage) -> Text {
  match stage {
    :mixing => "mixing"
    :travel => "travel"
    :waiting => "waiting"
    :rejected(reason) => "rejected reason={reason.name}"
  }
}
