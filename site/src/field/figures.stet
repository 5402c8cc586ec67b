// The people, the dog and the ball, seen from above.
import ../rules/defense { Defender }
import ../rules/pitch { Point, point }
import ./shapes { moved_to, turned_to }

// How far from a person's middle the ball is drawn, when it's at their feet.
pub const ball_offset = 1.4

pub type Shirt = mate | rival | keeper | rehearsing

pub view Person(name: Str, shirt: Shirt, at: Point, is_ringed: Bool = false) {
  <g class="person {shirt.name}" data-name={name} transform={moved_to(at)}>
    <g class="figure">
      <ellipse class="shadow" cx="0.15" cy="0.3" rx="1.15" ry="1.05"/>
      if is_ringed { <circle class="ring" r="1.5"/> }
      <circle class="shirt" r="1.05"/>
      <text>{name}</text>
    </g>
  </g>
}

pub view Opponent(defender: Defender, is_ringed: Bool = false) {
  live shirt = if defender.job == :keep_goal { Shirt.keeper } else { Shirt.rival }

  <Person name={defender.name.label} shirt={@shirt} at={defender.runner.at} is_ringed={is_ringed}/>
}

// With the ball, he does laps of honor.
pub view Biscuit(
  at: Point,
  heading: Point,
  stride: F64 = 0.0,
  has_ball: Bool = false,
  is_ringed: Bool = false,
) {
  <g class="dog" transform="{moved_to(at)} {turned_to(heading)}">
    if is_ringed { <circle class="figure ring" r="1.5"/> }
    <g class.lap={has_ball}>
      if has_ball { <Ball at={point(1.65, 0.0)}/> }
      <DogFigure stride={stride}/>
    </g>
  </g>
}

// `stride` goes from -1, with his legs tucked under him, to 1 at full stretch.
view DogFigure(stride: F64) {
  <g class="figure">
    <ellipse class="shadow" cx="-0.7" rx="1.6" ry="0.8"/>
    <path
      class="legs"
      transform="translate({stride * 0.3})"
      d="M-0.2,-0.4 l0.55,-0.25 M-0.2,0.4 l0.55,0.25"
    />
    <path
      class="legs"
      transform="translate({stride * -0.3})"
      d="M-1.4,-0.4 l-0.5,-0.27 M-1.4,0.4 l-0.5,0.27"
    />
    <path class="tail" d="M-1.8,0 q-0.6,0.2 -1,-0.1"/>
    <ellipse class="coat" cx="-0.85" rx="1.15" ry="0.56"/>
    <ellipse class="patch" cx="-1.15" cy="-0.1" rx="0.45" ry="0.3"/>
    <path class="collar" d="M-0.05,-0.42 q-0.25,0.42 0,0.84"/>
    <ellipse class="tongue" cx="1.1" cy="0.26" rx="0.22" ry="0.13"/>
    <ellipse class="coat muzzle" cx="0.9" rx="0.45" ry="0.27"/>
    <circle class="coat" cx="0.4" r="0.48"/>
    <ellipse class="patch" cx="0.15" cy="-0.5" rx="0.4" ry="0.21" transform="rotate(25 0.15 -0.5)"/>
    <ellipse class="patch" cx="0.15" cy="0.5" rx="0.4" ry="0.21" transform="rotate(-25 0.15 0.5)"/>
    <circle cx="0.62" cy="-0.19" r="0.075"/>
    <circle cx="0.62" cy="0.19" r="0.075"/>
    <circle cx="1.32" r="0.12"/>
  </g>
}

// A ball in the air is drawn larger, and above its shadow.
pub view Ball(at: Point, height: F64 = 0.0) {
  live spin = ((at.x + at.y) * 40.0).round()

  <g class="ball" transform={moved_to(at)}>
    <g class="figure">
      <ellipse class="shadow" cx="0.1" cy="0.18" rx="0.5" ry="0.42"/>
      <g transform="translate(0,{-height * 0.45}) scale({1.0 + height * 0.12}) rotate({@spin})">
        <circle class="leather" r="0.48"/>
        <circle class="panels" r="0.41"/>
        <path d="M0,-0.2 0.19,-0.06 0.12,0.16 -0.12,0.16 -0.19,-0.06z"/>
      </g>
    </g>
  </g>
}
