// A play, or a whole situation, as text that fits in a link.
import codec
import json { Json }
import ./plan { Plan }
import ./scenarios { Scenario }
import ./setup { Layout }
import ./situations { Name }

pub data SharedPlay { scenario: Scenario, plan: Plan }
SharedPlay is Json

pub fn encode_play(play: SharedPlay) -> Text { codec.base64_url(json.encode(play)) }

pub fn decode_play(code: Str) -> SharedPlay? {
  json.try_decode<SharedPlay>(try codec.from_base64(code)?.utf8())
}

// Its lineup may be unfair, which whoever opens it is told.
pub data SharedSituation { name: Name, lineup: Layout, plan: Plan }
SharedSituation is Json { is_saved = true }

pub fn encode_situation(shared: SharedSituation) -> Text { codec.base64_url(json.encode(shared)) }

// A name that it doesn't know is an error, or a misspelled defender would just go missing.
pub fn decode_situation(code: Str) -> SharedSituation? {
  json.decode_saved<SharedSituation>(try codec.from_base64(code)) catch _ { none }
}
