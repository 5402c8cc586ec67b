// What the browser has for a situation, and how to read what earlier versions of the page saved.
import json { Json }
import ./plan { Plan }
import ./scenarios { Scenario }

// It's `unknown` if some text is too damaged to say whether it had a play for this situation.
pub type Saved = nothing | readable(Plan) | unreadable | unknown

// Earlier versions kept all six plays in one text, as `[["warm_up",{…}],["corner",{…}]]`. The texts
// come newest first, and an older one counts only if the newer surely have nothing.
pub fn in_old_texts(texts: [Text], situation: Scenario) -> Saved {
  texts.map(text => in_old_text(text, situation)).first_where(it => it != :nothing) else :nothing
}

// The play is found by its name, so that it can be read even if the rest of the text isn't JSON.
fn in_old_text(text: Str, situation: Scenario) -> Saved {
  (_, some(rest)) = text.cut_text(json.encode(situation)) else {
    is_sound = json.try_decode<List<(Scenario, json.RawJson)>>(text) is not none
    return if is_sound { :nothing } else { :unknown }
  }

  body = rest.trim().strip_prefix(",") else return :unreadable
  for end, byte in body.bytes {
    if byte == ']' and json.try_decode<Plan>(body[..end]) is some(plan) { return :readable(plan) }
  }

  :unreadable
}
