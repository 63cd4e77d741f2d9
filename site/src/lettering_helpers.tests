// Reads back the words that the page paints.
// A file that uses this needs `with Lettering = BlankLettering {}`.
import browser
import test_tabs { wait }
import ./draw/pen { Lettering }

pub data BlankLettering {}

pub BlankLettering is Lettering {
  fn write(self, _context: CanvasRenderingContext2D, _words: Str, _x: F64, _y: F64) {}
}

// The signs a moment later: the valley's own tiles from back to front, then those that were laid,
// and then the plumes, which end a frame. A white number is painted to one side of its sign, and is
// given in (). The route's tag is painted above that, and is given in [].
pub fn next_signs() -> Text {
  first = Lettering.write.calls.size
  wait(250ms)
  var signs = List<Text>()
  for call in Lettering.write.calls[first..] {
    words = call.args.words
    if call.args.x > 0.0 {
      signs[signs.size - 1] += if call.args.y < 0.0 { " [{words}]" } else { " ({words})" }
      continue
    }

    if signs.last() is some(last) and is_plume(last) and not is_plume(words) { signs.clear() }
    signs.push(words)
  }

  signs.join(", ")
}

fn is_plume(sign: Str) -> Bool { sign[0].is_digit() }
