// Every situation's title and board, whether it's one of the six or one of your own.
import ../rules/situations { Board, Situation }
import ./history
import ./saving
import ./shelf

live plays = saving.saved_plays(on.outside_change: history.forget_stale(get))

// It's none for one of your own that has been deleted, or can't be read.
pub fn get(situation: Situation) -> Board? {
  match situation {
    :built_in(scenario) => Board { setup: scenario.setup(), plan: @plays.plan_for(scenario) }
    :own(id) => shelf.get(id)?.board
  }
}

pub fn title_of(situation: Situation) -> Text {
  match situation {
    :built_in(scenario) => scenario.title
    :own(id) => shelf.get(id)?.name else ""
  }
}

// A new lineup clears the stars, but Undo and Redo bring back those that were won with it.
pub fn save(situation: Situation, board: Board, restores_stars: Bool = false) {
  match situation {
    :built_in(scenario) => @plays.save(scenario, board.plan)
    :own(id) => {
      own = shelf.get(id) else panic("only a situation that's there is changed")
      earlier = history.keep_prizes(situation, own.prizes)
      revised = if restores_stars { own.restored_to(board, earlier) } else { own.changed_to(board) }
      shelf.change(id, it => it = revised)
    }
  }
}

// Takes in whatever other tabs have saved.
pub fn read_again() {
  @plays.read_again()
  if shelf.read_again() { history.forget_stale(get) }
}
