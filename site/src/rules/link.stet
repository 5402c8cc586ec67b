// A play as text that fits in a link.
import codec
import json { Json }
import ./plan { Plan }
import ./scenarios { Scenario }

pub data SharedPlay { scenario: Scenario, plan: Plan }
SharedPlay is Json

pub fn encode(play: SharedPlay) -> Text { codec.base64_url(json.encode(play)) }

pub fn decode(code: Str) -> SharedPlay? {
  json.try_decode<SharedPlay>(try codec.from_base64(code)?.utf8())
}
