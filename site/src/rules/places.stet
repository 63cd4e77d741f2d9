// The valleys by number, with their names and lessons.
import ./chapters { chapters }
import ./chart { Chart }
import ./flags { RunNumber }
import ./level { Level }
import ./wild { wild_level, wild_name }

// The wild valleys follow the chapters, and there's one for each of their 77 names.
pub const first_wild = chapters.size + 1
pub const last_valley = 84

pub type ValleyNumber = Int where 1 <= it <= last_valley

pub type Place = valley(ValleyNumber) | endless

pub fn level_of(number: ValleyNumber) -> Level {
  chapter = chapters.get(number - 1) else return wild_level(number)
  Level(Chart.read(chapter.drawing), chapter.spares)
}

pub fn level_at(place: Place, run: RunNumber) -> Level {
  if place is :valley(number) { level_of(number) } else { Level.endless(run) }
}

pub fn name_of(place: Place) -> Text {
  :valley(number) = place else return "The Endless Valley"
  chapter = chapters.get(number - 1) else return wild_name(number)
  chapter.name
}

pub fn title_of(place: Place) -> Text {
  if place is :valley(number) { "{number}. {name_of(place)}" } else { name_of(place) }
}

pub fn lesson_of(place: Place) -> Text {
  :valley(number) = place
    else return "Get as far as you can. A plume earns a ledge to rest on, and a rest earns more tiles."
  chapters.get(number - 1)?.lesson
    else "A wild valley. You're dealt enough tiles to cross it with all three plumes."
}
