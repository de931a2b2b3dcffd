// The buttons along the bottom of the window, and the help that one of them opens.
import icons { Icon }
import widgets/dialog
import widgets/shortcuts
import ./commands
import ./controls { Tool }
import ./game
import ./rules/terrain { sand_supply }

table advice(tool: Tool, has_sand: Bool) -> Str {
  :hand   | _     => "Drag from a lamp to turn its hood. Keep the sand dark, and the paths lit."
  :shovel | true  => "Hold to raise a dune between a light and a nest."
  :shovel | false => "The sand has run out. Rake a dune away to get some back."
  :rake   | _     => "Hold to smooth footprints, or to take back a dune's sand."
}

pub view Toolbar() {
  live spare_sand = game.tonight.beach.terrain.spare_sand

  <footer class="toolbar">
    if game.tonight.sunrise is none {
      <p>
        <span>{advice(controls.tool, @spare_sand > 0)}</span>
        if controls.tool == :hand {
          <span class="narrow-only">" Drag the sand to see more."</span>
        }
      </p>
    }
    <div class="glass">
      <ToolButton tool={:hand}><Icon name={icons.hand}/>"Look"</ToolButton>
      <ToolButton tool={:shovel}><Icon name={icons.shovel}/>"Dune"</ToolButton>
      <ToolButton tool={:rake}><Icon name={icons.brush_cleaning}/>"Rake"</ToolButton>
      <small class="sand">"Sand {(@spare_sand * 100).ceil_div(sand_supply)}%"</small>
      <IconButton label="Pause" aria-pressed={game.pace == :paused} on.click={commands.run(:pause)}>
        <Icon name={icons.pause}/>
      </IconButton>
      <IconButton
        label="Fast forward"
        aria-pressed={game.pace == :fast}
        on.click={commands.run(:hurry)}
      >
        <Icon name={icons.fast_forward}/>
      </IconButton>
      <IconButton label="Help" on.click={commands.run(:help)}><Icon name={icons.info}/></IconButton>
    </div>
  </footer>
}

view ToolButton(tool: Tool, children: view()) {
  <button class="ghost" aria-pressed={controls.tool == tool} on.click={controls.choose(tool)}>
    children()
  </button>
}

view IconButton(label: Str, children: view(), ...button) {
  <button class="ghost icon" aria-label={label} data-tip={label} ...>children()</button>
}

pub view Help() {
  <dialog.Dialog aria-label="How to play" on.close={commands.run(:help)}>
    <div class="stack">
      // With the focus on its button, a short window would open it scrolled to the end.
      <h2 tabindex="-1" autofocus>"How to play"</h2>
      <p>
        "Hatchlings crawl toward the lowest, brightest horizon that they can see, and it ought to be "
        "the sea. Turn the lamps' hoods away from the sand. Neon signs have no hoods, so hide them "
        "behind dunes."
      </p>
      <p>
        "Climbing and footprints use up a hatchling's yolk. And if you leave the paths dark, people "
        "will switch on flashlights."
      </p>
      <p>
        "With Look in hand, tap a waiting turtle to rescue it. It's let go at the water's edge, where "
        "a lamp can still lure it away, so shade the lamps first. You have ten rescues a night. They "
        "end at sunrise, and don't carry over."
      </p>
      <p>
        "A season has eight nights, and five of them bring a trouble. Try a night as often as you "
        "like. It only counts once you go on from its morning."
      </p>
      <p>"Scroll or pinch to look closer. You can go on working while the night is paused."</p>
      <shortcuts.Sheet commands={commands.all}/>
      <button class="primary" on.click={commands.run(:help)}>"Back to the beach"</button>
    </div>
  </dialog.Dialog>
}
