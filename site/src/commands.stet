// What the buttons and the keys do.
import widgets/shortcuts { Command, Listener }
import ./controls { Tool }
import ./game

pub type Action = choose(Tool) | pause | hurry | next_lamp | turn(Int) | help

pub const all: List<Command<Action>> = [
  Command { id: :choose(:hand), label: "Look around", keys: "1" },
  Command { id: :choose(:shovel), label: "Raise dunes", keys: "2" },
  Command { id: :choose(:rake), label: "Rake the sand", keys: "3" },
  Command { id: :next_lamp, label: "Pick the next lamp", keys: "l" },
  Command { id: :turn(-10), label: "Turn its hood left", keys: "left" },
  Command { id: :turn(10), label: "Turn its hood right", keys: "right" },
  Command { id: :pause, label: "Pause", keys: "p" },
  Command { id: :hurry, label: "Fast forward", keys: "f" },
  Command { id: :help, label: "Help", keys: "?" },
]

pub var shows_help = false
var listener = Listener()

pub fn press(event: KeyEvent) {
  if @listener.press(event, all) is some(chosen) { run(chosen) }
}

pub fn run(chosen: Action) {
  match chosen {
    :choose(tool) => controls.choose(tool)
    :pause => game.toggle_pace(:paused)
    :hurry => game.toggle_pace(:fast)
    :next_lamp => controls.pick_next_lamp()
    :turn(degrees) => if controls.picked is some(source) { game.nudge_hood(source, degrees) }
    :help => @shows_help = not @shows_help
  }
}
