// The record and the last trip's news. A leap is saved at once, but these wait for the landing.
import ./flying
import ./rules/journey { Record }
import ./save

data Leap { record_before: Record? }

// This lasts until the next move from the perch, whatever is laid on the way.
var last_leap: Leap? = none

live saved_record = save.journey.endless.record

pub live record = if flying.trip is none { @saved_record } else { @last_leap?.record_before }

// There's no news while an undo, another valley or another tab has left the save some other way.
pub live has_just_landed = @last_leap is not none and flying.trip is none and save.is_as_last_played
pub live has_beaten_record = @has_just_landed and @saved_record != @last_leap?.record_before

pub fn note_leap(record_before: Record?) { @last_leap = Leap { record_before } }

pub fn forget() { @last_leap = none }
