// The lines that tell a client how things stand.
import ./pour { Pour }
import ./units { Name }

pub fn pour_line(name: Name, pour: Pour) -> Text {
  state = if pour.is_finished { "finished" } else { pour.pump.flow.name }
  "POUR {name} pump={pour.terms.pump} state={state} hold={pour.pump.hold}\n"
}
