// Keeps the season in the browser's storage, which all of the site's tabs share.
//
// When another tab saves, this one joins it and says so. Every save that fails gives a warning, and
// the game plays on.
import json
import storage
import widgets/toasts
import ./rules/season { Season }

const save_key = "season"

// What this tab last saw in the storage. `is_behind` is true from when a save fails until this tab
// saves or joins another.
data Seen { text: Text?, is_behind: Bool = false }

// What another tab has left in the storage since then.
type News = nothing | season(Season) | unreadable

// Whose season this tab has gone on with.
pub type Taken = ours | another_tabs

// `on.change` runs whenever the season is replaced, whichever tab that came from.
pub helper kept_season(on.change) {
  // The slot only loads and writes. Once a save has failed it hears no other tab, so the stored
  // text is watched instead.
  live slot = storage.slot(save_key, Season.first(), shows_notice: false)
  live watch = storage.watch(save_key, on.outside_change: _ = catch_up())

  pub var season = @slot.value
  var seen = Seen { text: stored_text() }

  task check_first_load {
    if @slot.is_unreadable { tell_of_unreadable_save() }
  }

  // Another tab's save comes first, even if this tab hasn't heard of it yet.
  pub fn move_on(next: Season) -> Taken {
    taken = catch_up()
    if taken == :ours { save(next) }
    taken
  }

  fn save(next: Season) {
    @slot.set(next)
    if @slot.has_failed {
      @seen.is_behind = true
      tell_of_failed_save()
    } else {
      @seen = Seen { text: stored_text() }
    }

    @season = next
    on.change()
  }

  // Joins whatever another tab has saved.
  fn catch_up() -> Taken {
    text = stored_text()
    news = news_in(text, @seen, @season)
    @seen.text = text
    match news {
      :nothing => return :ours
      :season(theirs) => {
        join(theirs)
        toasts.show("Another tab has moved the season on, so this one has joined it.")
      }
      :unreadable => {
        join(Season.first())
        tell_of_unreadable_save()
      }
    }

    :another_tabs
  }

  fn join(theirs: Season) {
    (@season, @seen.is_behind) = (theirs, false)
    on.change()
  }
}

fn stored_text() -> Text? { Storage.get(:local, save_key) }

fn news_in(text: Text?, seen: Seen, ours: Season) -> News {
  // Nobody has written since this tab last looked.
  if text == seen.text { return :nothing }

  // Clearing the storage is a way to make room, so it mustn't drop the nights that need that.
  if text is none and seen.is_behind { return :nothing }

  // Otherwise, clearing it begins a new season.
  theirs = match text {
    some(saved) => json.try_decode<Season>(saved) else return :unreadable
    none => Season.first()
  }

  // The season that this tab already had is no reason to drop tonight's attempt. But if it couldn't
  // save that season itself, then the other tab's is the one that counts.
  if theirs == ours and not seen.is_behind { return :nothing }

  :season(theirs)
}

fn tell_of_failed_save() {
  toasts.show(
    "This browser can't save the season. You can play on, but don't reload.",
    kind: :warning,
    duration: 10s,
  )
}

fn tell_of_unreadable_save() {
  toasts.show(
    "The saved season couldn't be read, so this is a new one.",
    kind: :warning,
    duration: 0s,
  )
}
