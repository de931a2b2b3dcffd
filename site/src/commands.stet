// What the buttons and the keys do.
import widgets/dialog
import widgets/shortcuts { Command, Listener }
import ./controls { Tool }
import ./game
import ./rules/geometry { Bearing, inland, seaward }

pub type Action =
  | choose(Tool)
  | steer(Bearing)
  | tap
  | zoom(F64)
  | pause
  | hurry
  | next_lamp
  | turn(Int)
  | try_again
  | fold
  | go_on
  | new_season
  | help

// Two steps double the size of the map.
const zoom_step = F64(2).sqrt()

pub const all: List<Command<Action>> = [
  Command { id: :choose(:hand), label: "Look around", keys: "1" },
  Command { id: :choose(:shovel), label: "Raise dunes", keys: "2" },
  Command { id: :choose(:rake), label: "Rake the sand", keys: "3" },
  Command { id: :steer(seaward), label: "Point further up", keys: "w" },
  Command { id: :steer(180), label: "Point further left", keys: "a" },
  Command { id: :steer(inland), label: "Point further down", keys: "s" },
  Command { id: :steer(0), label: "Point further right", keys: "d" },
  Command { id: :tap, label: "Use the tool there", keys: "e" },
  Command { id: :zoom(zoom_step), label: "Zoom in", keys: "z" },
  Command { id: :zoom(1.0 / zoom_step), label: "Zoom out", keys: "x" },
  Command { id: :next_lamp, label: "Pick the next lamp", keys: "l" },
  Command { id: :turn(-10), label: "Turn its hood left", keys: "left" },
  Command { id: :turn(10), label: "Turn its hood right", keys: "right" },
  Command { id: :pause, label: "Pause", keys: "p" },
  Command { id: :hurry, label: "Fast forward", keys: "f" },
  Command { id: :try_again, label: "Try the night again", keys: "t" },
  Command { id: :fold, label: "Fold or unfold the report", keys: "m" },
  Command { id: :go_on, label: "Go on from the morning", keys: "n" },
  Command { id: :new_season, label: "Begin a new season", keys: "b" },
  Command { id: :help, label: "Help", keys: "?" },
]

pub var shows_help = false
var listener = Listener()

// The night waits behind any dialog.
pub live is_in_dialog = @shows_help or begin_new_season.running or game.season.is_finished()

pub fn press(event: KeyEvent) {
  if @listener.press(event, all) is some(chosen) { run(chosen, is_held: event.repeat) }
}

pub fn run(chosen: Action, is_held: Bool = false) {
  match chosen {
    :choose(tool) => controls.choose(tool)
    :steer(toward) => controls.steer(toward)
    :tap => controls.tap_by_key(is_held)
    :zoom(scale) => controls.zoom_by_key(scale)
    :pause => game.toggle_pace(:paused)
    :hurry => game.toggle_pace(:fast)
    :next_lamp => controls.pick_next_lamp()
    :turn(degrees) => if controls.picked is some(source) { game.nudge_hood(source, degrees) }
    :try_again => game.return_to_dusk()
    :fold => game.fold_report()
    :go_on => game.go_on()
    :new_season => begin_new_season()
    :help => @shows_help = not @shows_help
  }
}

action begin_new_season() {
  skip if running

  if game.season.is_under_way() {
    nights = game.season.outcomes.size.with_noun("night", "nights")
    is_sure = await dialog.confirm(
      "Give up this season?",
      detail: "The results of its {nights} will be lost.",
      accept: "Give it up",
      decline: "Keep playing",
      is_destructive: true,
    )
    if not is_sure { return }
  }

  game.start_over()
}

// The question counts one season's nights, so it goes unanswered if this tab joins another. Every
// join begins a new attempt, even if the two tabs had the same nights.
task withdraw_question {
  restart on game.attempt

  begin_new_season.stop()
}
