// What the page says of tonight's troubles, from dusk until sunrise.
import icons { Icon }
import ./captions { Pin }
import ./game
import ./rules/lamps { Lamp }
import ./rules/trouble { Trouble }

pub view Troubles() {
  // On a phone, the announcement can lie over the pier's lamp.
  var is_dismissed = false
  live tonights = trouble.on_night(game.tonight.number)

  if @tonights.is_empty() { return }
  if not @is_dismissed {
    <aside class="troubles glass">
      <p role="status">
        <strong>"Trouble tonight. "</strong>{@tonights.map(announcement).join(" ")}
      </p>
      <button
        class="ghost icon small"
        aria-label="Dismiss the warning"
        on.click={@is_dismissed = true}
      >
        <Icon name={icons.x}/>
      </button>
    </aside>
  }
  for lamp in game.tonight.lamps key lamp.source {
    if tag_for(lamp) is some(tag) { <Pin beside={lamp.at} clearance={80}>{tag}</Pin> }
  }
}

fn tag_for(lamp: Lamp) -> Text? {
  if lamp.source == :lantern { return "Lantern" }
  if lamp.is_jammed { return "Jammed" }
  if lamp.is_dead() { "Dead" } else { none }
}

fn announcement(tonights: Trouble) -> Text {
  match tonights {
    :lantern(_) => "A lantern has been left on the sand, and only land can hide it."
    :jammed(lamp, _) => "The {lamp.title.lower_ascii()}'s hood is jammed facing the beach."
    :dead(lamp) => "The {lamp.title.lower_ascii()} is dead, so other lamps must light its path."
    :strollers =>
      "Twelve more people will stroll between the nests and the sea, leaving deep footprints."
  }
}
