// The valleys by number, and how far the player has got in each. This is what's saved.
import json { Json }
import ./chapters { chapters }
import ./chart { Chart }
import ./game { Game, Move }
import ./level { Level }

pub type ValleyNumber = Int where 1 <= it <= 7

// `most_plumes` is none until the valley has been crossed, and outlasts starting it again.
pub data Visit { moves: List<Move> = [], most_plumes: Int? = none }
pub Visit is Json

pub data Journey { current: ValleyNumber = 1, visits: Map<Int, Visit> = Map() }
pub Journey is Json

pub fn level_of(number: ValleyNumber) -> Level {
  chapter = chapters[number - 1]
  Level(Chart.read(chapter.drawing), chapter.spares)
}

pub fn name_of(number: ValleyNumber) -> Text { chapters[number - 1].name }

pub fn lesson_of(number: ValleyNumber) -> Text { chapters[number - 1].lesson }

pub fn Journey.moves(self) -> List<Move> { @visits.get(@current)?.moves else [] }

pub fn Journey.game(self) -> Game { Game.replay(level_of(@current), @moves()) }

pub fn Journey.play(edit self, move: Move) {
  var game = @game()
  game.play(move)
  edit visit = @visits.get_or_insert(@current, Visit {})
  visit.moves = game.moves
  if game.is_crossed() {
    visit.most_plumes = max(game.plumes_caught(), visit.most_plumes else 0)
  }
}

// Takes back every move but the first `count`.
pub fn Journey.rewind_to(edit self, count: Size) {
  if edit @visits.get(@current) is some(visit) {
    visit.moves.truncate(min(count, visit.moves.size))
  }
}
