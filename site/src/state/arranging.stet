// Setting up a situation of your own: the figure that's selected, and changes to the lineup.
import widgets/toasts
import ../rules/cast { Figure, Mate, Rival }
import ../rules/plan { Spot }
import ../rules/setup
import ./playback
import ./playbook

pub var is_on = false

var picked = Figure.mate(:ana)

// Those who are playing.
pub live figures = cast.figures.filter(it => playbook.board.setup.place(it) is not none)

// Undo or another tab can take the picked defender off.
pub live selected = if @figures.has(@picked) { @picked } else { Figure.mate(playbook.selected) }

pub live place = playbook.board.setup.place(@selected) else panic("the selected figure is playing")

pub fn begin() {
  playback.leave()
  select(:mate(playbook.selected))
  @is_on = true
}

pub fn end() {
  playbook.end_gestures()
  @is_on = false
}

pub fn select(figure: Figure) {
  if figure is :mate(mate) { playbook.select(mate) } else { playbook.end_gestures() }
  @picked = figure
}

pub fn select_next() { select(@figures[((@figures.find(@selected) else 0) + 1) % @figures.size]) }

pub fn move(figure: Figure, to: Spot) {
  moved = setup.checked(playbook.board.setup.with_place(figure, to)) catch clash {
    return toasts.show(clash.reason())
  }

  playbook.set_up(moved)
}

pub fn set_job(rival: Rival, marks: Mate?) {
  playbook.set_up(setup.with_job(playbook.board.setup, rival, marks))
}

pub fn add(rival: Rival) {
  select(:rival(rival))
  playbook.set_up(setup.with_added(playbook.board.setup, rival))
}

pub fn remove(rival: Rival) { playbook.set_up(setup.without(playbook.board.setup, rival)) }
