import ./chart { Chart }
import ./game { Game, known_crossing }
import ./level { Level }

test "every chapter can be crossed with all three plumes" {
  chapter = chapters[each(0..chapters.size)]
  level = Level(Chart.read(chapter.drawing), chapter.spares)
  var game = Game(level)
  for move in known_crossing(level) { game.play(move) }
  expect game.is_crossed() and game.plumes_caught() == 3
}
