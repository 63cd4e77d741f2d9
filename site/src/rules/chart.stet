// Reads a valley that's drawn as text. Each line is a lane, and each word is a cell: a dot for
// mist, or a kind's letter, followed by its height if that isn't the usual one. A small letter is a
// tile that's dealt to the player, shown where it could be laid. A star and a height put a plume
// over the cell.
//
//       M   C6
//     L4  f*6 .
import ./cell { Cell, Spot }
import ./valley { Kind, Tile, Valley }

pub data Placement { kind: Kind, cell: Cell }

pub data Chart { valley: Valley = Valley {}, dealt: List<Placement> = [], column_count: Int = 0 }

// W is for water, since L is taken.
table kind_for(letter: u8) -> Kind? {
  'M' or 'm' => :meadow
  'F' or 'f' => :field
  'S' or 's' => :slope
  'W' or 'w' => :lake
  'C' or 'c' => :cliff
  'L' or 'l' => :ledge
  else       => none
}

pub fn Chart.read(drawing: Str) -> Chart {
  var chart = Chart {}
  for lane, line in drawing.lines() {
    for index, word in line.words().list() {
      if word != "." {
        chart.add(Cell { column: 2 * index + (lane + 1) % 2, lane }, word)
      }
    }
  }

  chart
}

fn Chart.add(edit self, cell: Cell, word: Str) {
  kind = kind_for(word[0]) else panic("a chart has an unknown tile")
  @column_count = max(@column_count, cell.column + 1)
  (tile, plume) = word.cut('*')
  if plume?.to_int() is some(height) { @valley.plumes.push(Spot { cell, height }) }
  if tile[0] is 'a'..='z' {
    @dealt.push(Placement { kind, cell })
  } else {
    @valley.tiles[cell] = Tile { kind, height: tile[1..].to_int() else kind.height }
  }
}
