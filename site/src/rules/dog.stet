// The dog only wants the ball. When he sees a kick he bolts, head down, for where it's going. If
// a teammate takes it first he runs on, and misses whatever happens to it next. That's what makes a
// decoy pass work.
import ./pitch { Point, distance }
import ./runner { Runner }
import ./sight { Sight }

const nose_range = 3.0
const arrival_range = 1.5
const sitting_ticks = 10
const sniffing_ticks = 20

// He's `charging` while the kick that he bolted for is on its way, and `lured` once a teammate has
// taken it.
pub type Mood =
  | sitting(ticks_left: Int)
  | chasing
  | charging(Point)
  | lured(Point)
  | sniffing(ticks_left: Int)

// `heading` is the way that he faces, which he keeps when he stops.
pub data Dog { runner: Runner, mood: Mood, heading: Point }

pub fn Dog.new(at: Point, watching: Point) -> Dog {
  Dog { runner: Runner { build: :dog, at }, mood: :sitting(sitting_ticks), heading: watching - at }
}

// The dog one tick later.
pub fn Dog.advance(self, sight: Sight) -> Dog {
  mood = @next_mood(sight)
  var runner = @runner
  match mood {
    :sitting(_) | :sniffing(_) => runner.settle_at(@runner.at)
    :chasing => runner.dash_through(sight.ball.at)

    // If he's there first he pulls up, or he'd overrun and let the ball go by.
    :charging(spot) if @is_at(spot) => runner.settle_at(spot)
    :charging(spot) | :lured(spot) => runner.dash_through(spot)
  }

  Dog {
    runner,
    mood,
    heading: if runner.velocity.length() > 1.0 { runner.velocity } else { @heading },
  }
}

fn Dog.next_mood(self, sight: Sight) -> Mood {
  if @notices_ball(sight) { return @go_for_ball(sight) }

  match @mood {
    :sitting(ticks_left) if ticks_left > 0 => :sitting(ticks_left - 1)
    :sniffing(ticks_left) if ticks_left > 0 => :sniffing(ticks_left - 1)
    :charging(spot) if is_same_kick(sight) => if @is_at(spot) { @go_for_ball(sight) } else { @mood }
    :charging(spot) | :lured(spot) if not @is_at(spot) => :lured(spot)
    :charging(_) | :lured(_) => :sniffing(sniffing_ticks)
    else => @go_for_ball(sight)
  }
}

fn Dog.is_at(self, spot: Point) -> Bool { distance(@runner.at, spot) <= arrival_range }

// Whether the kick that he saw a tick ago is still on its way. A teammate who passes first time is
// never seen holding the ball, but starts the count again.
fn is_same_kick(sight: Sight) -> Bool { sight.ticks_since_kick is some(ticks) and ticks > 0 }

// A ball that's close by gets his attention, but at full tilt he misses one that's flying past.
fn Dog.notices_ball(self, sight: Sight) -> Bool {
  is_at_full_tilt = @mood is :charging(spot) | :lured(spot) and not @is_at(spot)
  is_a_blur = is_at_full_tilt and sight.ticks_since_kick is not none
  distance(@runner.at, sight.ball.at) <= nose_range and not is_a_blur
}

fn Dog.go_for_ball(self, sight: Sight) -> Mood {
  if sight.ticks_since_kick is none { return :chasing }

  path = sight.ball.forecast()
  resting_place = path.last()?.at else sight.ball.at
  :charging(@runner.meeting_point(path) else resting_place)
}
