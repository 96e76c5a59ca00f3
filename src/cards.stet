// A card is all that a screen shows of one item.
import json
import ./state { State }
import ./words { Id }

pub fn card(state: State, id: Id) -> Text {
  item = state.item(id)
  "{item.kind.name} {id} {item.fingerprint} {json.quote(item.wording)}\n"
}
