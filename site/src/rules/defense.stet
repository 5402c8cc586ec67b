// How the defense moves. The defender nearest the ball presses it, anyone who can cut out a
// pass goes for it, and the rest do their jobs.
import ./cast { Mate, Rival }
import ./pitch { Point, distance, goal, point, toward }
import ./runner { Runner }
import ./sight { Sight }

// A defender who minds a space picks up an opponent who comes this close to its middle.
pub const zone_radius = 5.0

const marking_gap = 2.2
const spacing = 3.0
const keeper_advance = 1.5
const ticks_to_notice_a_kick = 9
const ticks_to_recover = 6

pub type Job = keep_goal | mark(Mate) | mind_space(Point)

// A kick surprises a defender, who runs straight on for a moment. They can't be surprised again
// until they've recovered, or a string of quick passes would keep them from ever defending.
pub type Attention = watching(ticks: Int) | surprised(ticks: Int)

pub data Defender {
  key name: Rival,
  job: Job,
  runner: Runner,
  attention: Attention = :watching(ticks_to_recover),
}

pub fn Defender.new(name: Rival, job: Job, at: Point) -> Defender {
  Defender {
    name,
    job,
    runner: Runner { build: if job == :keep_goal { :keeper } else { :defender }, at },
  }
}

// The defenders one tick later.
pub fn advance(defenders: [Defender], sight: Sight) -> List<Defender> {
  presser = defenders
    .filter(it => it.job != :keep_goal)
    .min_by(it => distance(it.runner.at, sight.ball.at))?.name
  defenders.map(it => {
    updated = Defender { ..it, attention: it.attention.next(sight) }
    Defender { ..updated, runner: updated.moved(defenders, sight, presser == it.name) }
  })
}

fn Attention.next(self, sight: Sight) -> Attention {
  match (self, sight.ticks_since_kick) {
    (:watching(ticks), some(0)) if ticks >= ticks_to_recover => :surprised(1)
    (:watching(ticks), _) => :watching(min(ticks + 1, ticks_to_recover))
    (:surprised(ticks), some(_)) if ticks < ticks_to_notice_a_kick => :surprised(ticks + 1)
    (:surprised(_), _) => :watching(1)
  }
}

fn Defender.moved(self, defenders: [Defender], sight: Sight, is_pressing: Bool) -> Runner {
  var place = post(@job, sight)
  if @job != :keep_goal { place += elbow_room(@runner.at, defenders) }

  var runner = @runner
  if @attention is :surprised(_) {
    runner.coast()
  } else if sight.ticks_since_kick is some(ticks) and ticks >= ticks_to_notice_a_kick {
    runner.settle_at(runner.meeting_point(sight.ball.forecast()) else place)
  } else if is_pressing {
    runner.dash_through(pressing_point(runner, sight))
  } else {
    runner.settle_at(place)
  }

  runner
}

// From far off, a defender aims between the ball and the goal, so as not to be run past.
fn pressing_point(runner: Runner, sight: Sight) -> Point {
  toward(sight.ball.at, goal, distance(runner.at, sight.ball.at) / 2.0)
}

// A push away from any other defender who's too close, so that two don't stand on one spot.
fn elbow_room(at: Point, defenders: [Defender]) -> Point {
  var push = point(0.0, 0.0)
  for other in defenders {
    away = at - other.runner.at
    push += away.normalize_or_zero() * (2.0 * max(spacing - away.length(), 0.0))
  }

  push
}

// Where a job says to stand.
fn post(job: Job, sight: Sight) -> Point {
  match job {
    :keep_goal => toward(goal, sight.ball.at, keeper_advance)
    :mark(mate) => goal_side_of(sight.mate(mate))
    :mind_space(middle) => {
      intruders = sight.team.filter(it => distance(it.at, middle) <= zone_radius)
      match intruders.min_by(it => distance(it.at, goal)) {
        some(intruder) => goal_side_of(intruder)
        none => toward(middle, sight.ball.at, zone_radius / 2.0)
      }
    }
  }
}

fn goal_side_of(opponent: Runner) -> Point { toward(opponent.at, goal, marking_gap) }
