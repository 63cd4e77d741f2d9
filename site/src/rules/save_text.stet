// Reads a save's text, and mends what it can.
import json
import ./journey { Journey }

// Reads a save, and skips any name that the game doesn't know.
pub fn read_save(text: Str) -> Journey? {
  json.try_decode<Journey>(text) else json.try_decode<Journey>(try with_readable_cells(text))
}

// Reads a save only if nothing in it has to be skipped.
pub fn read_whole(text: Str) -> Journey? {
  json.decode_saved<Journey>(text) catch _ {
    json.decode_saved<Journey>(try with_readable_cells(text)) catch _ { return none }
  }
}

// A column or a lane that no Int can hold, such as 2.5, becomes -1. That's outside every valley
// too, so the rules refuse that one move, and the rest of the save can be read.
fn with_readable_cells(text: Str) -> Text? {
  var save = json.parse(text).tree() catch _ { return none }
  mend_cells(edit save)
  save.json()
}

fn mend_cells(edit tree: json.Tree) {
  match edit tree {
    :list(items) => for edit item in items { mend_cells(edit item) }
    :object(fields) => fields.edit_each((name, value) => {
      if name is "column" | "lane" and value is :number(number) and number.int() is none {
        value = :number(json.Number.from_int(-1))
      }

      mend_cells(edit value)
    })
    else => {}
  }
}
