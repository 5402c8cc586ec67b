// The grass, the chalk and the goal.
import ../rules/pitch { goal, goal_width, point }
import ./shapes

const daisies = [
  point(2.5, -1.7), point(3.6, -1.1), point(11.0, -2.2), point(31.5, -1.3), point(39.4, -2.1),
  point(40.6, -1.4), point(-0.8, 12.0), point(44.8, 21.5), point(8.0, 30.8), point(34.0, 30.9),
]

pub view Markings() {
  live left_post = goal.x - goal_width / 2.0

  <defs>
    <pattern id="net" width="0.4" height="0.4" patternUnits="userSpaceOnUse">
      <path class="netting" d="M0,0 0.4,0.4 M0.4,0 0,0.4"/>
    </pattern>
  </defs>
  <g class="chalk">
    <rect width={pitch.width} height={pitch.depth}/>
    <path d="M{goal.x - 11.0},0 v9 h22 v-9 M{goal.x - 5.5},0 v3.2 h11 v-3.2"/>
    <path d="M{goal.x - 4.0},9 a5,5 0 0 0 8,0 M{goal.x - 5.0},{pitch.depth} a5,5 0 0 1 10,0"/>
    <circle cx={goal.x} cy="6" r="0.08"/>
  </g>
  <path class="goal" fill="url(#net)" d="M{@left_post},0 l0.3,-2 h{goal_width - 0.6} l0.3,2"/>
  for i, daisy in daisies key i {
    <circle class="daisy" cx={daisy.x} cy={daisy.y} r="0.2"/>
  }
}

pub view Grass() {
  <rect class="grass" x={shapes.left} y={shapes.top} width={shapes.width} height={shapes.height}/>
  for stripe in 0..6 {
    <rect class="stripe" x={shapes.left} y={stripe * 6} width={shapes.width} height="3"/>
  }
}
