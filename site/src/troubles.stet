// What the page says of tonight's troubles, from dusk until sunrise.
import ./captions { Pin }
import ./game
import ./rules/geometry { inland }
import ./rules/trouble { Trouble }

pub view Troubles() {
  live tonights = trouble.on_night(game.tonight.number)

  if @tonights.is_empty() { return }
  <p class="troubles glass" role="status">
    <strong>"Trouble tonight. "</strong>
    {@tonights.map(announcement).join(" ")}
  </p>
  for lamp in game.tonight.lamps key lamp.source {
    if lamp.source == :lantern { <Pin below={lamp.at.moved(inland, 70)}>"Lantern"</Pin> }
  }
}

fn announcement(tonights: Trouble) -> Text {
  match tonights {
    :lantern(_) => "A lantern has been left on the sand, and only land can hide it."
  }
}
