import crc
import ./cell { cells_within }

test "the wild valleys have names of their own, and share a lesson" {
  expect title_of(:valley(8)) == "8. Tansy Gap" and title_of(:valley(9)) == "9. Merlin Reach"
  expect title_of(:valley(84)) == "84. Foxglove Dale"
  expect lesson_of(:valley(8))
    == "A wild valley. You're dealt enough tiles to cross it with all three plumes."
}

// All of a valley that a saved game depends on.
fn outline(level: Level) -> Text {
  var text = ""
  for cell in cells_within(level.columns_seen_from(level.nest)) {
    text += if level.valley.tiles.get(cell) is some(tile) {
      "{tile.kind.name}{tile.height} "
    } else {
      ". "
    }
  }

  for plume in level.valley.plumes {
    text += "*{plume.cell.column},{plume.cell.lane},{plume.height} "
  }

  for trips in 0..=level.stages().size {
    text += level.deal(trips).map(kind => kind.name).join(",") + ";"
  }

  text
}

// A save is only moves, so if this fails, someone's saved game may be about to be cut short.
test "all the valleys are as they were when games were first saved" {
  set_time_limit(120s)
  var checksum: u32 = 0
  for number in 1..=last_valley { checksum = crc.crc32(checksum, outline(level_of(number))) }

  expect checksum == 3421006231
}
