// A nesting season, which is all that's saved. An attempt at a night is no part of it until it's
// entered, so one that's abandoned leaves no trace.
import json { Json }
import ./evening { eggs_on }
import ./layout { Layout }
import ./night { Night }
import ./outcome { Outcome }

pub const night_count = 8

// The claim below is tested whenever a save is read, so it needs these ready made.
const eggs_by_night: List<Int> = List.filled_by(night_count, k => eggs_on(k + 1))

// `outcomes` has the nights entered so far, and `layout` is as the current night's dusk finds it.
// `record` is the most turtles saved in any finished season. No field has a default, so that other
// text isn't mistaken for a season.
pub type Season { pub readonly outcomes: List<Outcome>, pub readonly record: Size, layout: Layout }
  where outcomes.size <= night_count
  // Each night has one entry, which accounts for just the eggs of that night.
  claim every k, outcome in @outcomes { outcome.swimming + outcome.waiting == eggs_by_night[k] }
  claim if @outcomes.size == night_count { @record >= @outcomes.sum(outcome => outcome.swimming) }
  // An entry stands for the rest of the season.
  claim every method except [start_over] {
    @outcomes.size >= old @outcomes.size
      and every k, outcome in old @outcomes { @outcomes[k] == outcome }
  }
  claim every method { @record >= old @record }

pub Season is Json

pub fn Season.first() -> Season {
  Season { outcomes: [], record: 0, layout: Night.first().layout() }
}

pub fn Season.is_finished(self) -> Bool { @outcomes.size == night_count }

// Whether starting over would throw away results that no summary has shown.
pub fn Season.is_under_way(self) -> Bool { 0 < @outcomes.size < night_count }

pub fn Season.saved(self) -> Int { @outcomes.sum(outcome => outcome.swimming) }
pub fn Season.waiting(self) -> Int { @outcomes.sum(outcome => outcome.waiting) }
pub fn Season.stars(self) -> Int { @outcomes.sum(outcome => outcome.stars) }

// Every attempt at the current night begins here. A finished season rests at its last dusk.
pub fn Season.dusk(self) -> Night {
  claim if not @is_finished() { result.number == @outcomes.size + 1 }
  claim result.colony.laid == eggs_on(result.number)

  Night.at_dusk(min(@outcomes.size + 1, night_count), @layout)
}

// Enters the current night, if this is its morning, and goes on to the next dusk.
pub fn Season.enter(edit self, attempt: Night) {
  require attempt.colony.laid == eggs_by_night[attempt.number - 1]

  spec counts = attempt.sunrise is not none
    and attempt.number == old @outcomes.size + 1
    and not old @is_finished()
  claim if counts {
    @outcomes == old @outcomes + [Outcome.of(attempt)]
  } else {
    identical(self, old self)
  }

  claim @record == if counts and @is_finished() { max(old @record, @saved()) } else { old @record }

  if attempt.sunrise is none or attempt.number != @outcomes.size + 1 or @is_finished() { return }
  @outcomes.push(Outcome.of(attempt))
  if @outcomes.size == night_count {
    @record = max(@record, @outcomes.sum(outcome => outcome.swimming))
  } else {
    @layout = attempt.next().layout()
  }
}

pub fn Season.start_over(edit self) {
  claim @outcomes.is_empty() and @dusk() == Season.first().dusk() and @record == old @record

  self = Season { ..Season.first(), record: @record }
}

pub proof fn a_saved_season_reads_back(season: Season) {
  claim json.try_decode<Season>(json.encode(season)) == season
}
