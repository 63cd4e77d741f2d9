// Reads a valley that's drawn as text. Each line is a lane, and each word is a cell: a dot for
// mist, or a kind's first letter, followed by its height if that isn't the usual one.
//
//       M   C6
//     L4  F   .
import ./cell { Cell }
import ./valley { Kind, Tile, Valley }

pub data Chart { valley: Valley = Valley {}, column_count: Int = 0 }

// W is for water, since L is taken.
table kind_for(letter: u8) -> Kind? {
  'M'  => :meadow
  'F'  => :field
  'S'  => :slope
  'W'  => :lake
  'C'  => :cliff
  'L'  => :ledge
  else => none
}

pub fn Chart.read(drawing: Str) -> Chart {
  var chart = Chart {}
  for lane, line in drawing.lines() {
    for index, word in line.words().list() {
      column = 2 * index + (lane + 1) % 2
      chart.column_count = max(chart.column_count, column + 1)
      if word != "." { chart.add(Cell { column, lane }, word) }
    }
  }

  chart
}

fn Chart.add(edit self, cell: Cell, word: Str) {
  kind = kind_for(word[0]) else panic("a chart has an unknown tile")
  @valley.tiles[cell] = Tile { kind, height: word[1..].to_int() else kind.height }
}
