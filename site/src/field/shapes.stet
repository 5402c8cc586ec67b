// The picture is drawn in the pitch's own meters, with a margin of grass around the lines.
// --field-shape in style.css has to be this `width` over this `height`.
import ../rules/pitch { Point }

pub const left = -1.6
pub const top = -3.2
pub const width = pitch.width + 3.2
pub const height = pitch.depth + 4.8

pub const arrowhead = "M0.3,0 -0.8,-0.55 -0.8,0.55z"

pub fn pair(at: Point) -> Text { "{at.x.round_to(2)},{at.y.round_to(2)}" }

pub fn line_through(points: [Point]) -> Text { "M" + points.map(pair).join(" ") }

pub fn moved_to(at: Point) -> Text { "translate({pair(at)})" }

// Things that have a direction are drawn facing right, and turned by this.
pub fn turned_to(direction: Point) -> Text {
  "rotate({direction.y.atan2(direction.x).to_degrees().round()})"
}
