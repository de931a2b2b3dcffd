// What the morning finds: how the night went, and which lights were to blame.
import icons { Icon }
import page { Rect }
import ./camera { Camera }
import ./crowding { Crowding }
import ./framing
import ./game
import ./labels { Request, label_height, label_width, place_labels }
import ./picture/tracks { ink, seaward_ink }
import ./rules/colony { Blame }
import ./rules/geometry { Rectangle }
import ./rules/lamps { Lamp, Source }
import ./rules/outcome { Outcome, Stars, most_stars }
import ./rules/season { night_count }

pub view Report() {
  // The tracks are finished, so there's no need to go through them again on each tick.
  var causes = game.tonight.colony.legend()
  live outcome = Outcome.of(game.tonight)

  <Labels causes={@causes}/>
  if not game.shows_report { return }
  <section class="report glass" aria-label="The morning's count">
    <header>
      <h2>"{@outcome.swimming} of {game.tonight.colony.laid} reached the sea"</h2>
      <StarRow earned={@outcome.stars}/>
      <button
        class="ghost icon small"
        aria-label="Details"
        data-tip={if game.is_report_folded { "Unfold" } else { "Fold away" }}
        aria-expanded={not game.is_report_folded}
        on.click={game.fold_report()}
      >
        <Icon name={if game.is_report_folded { icons.chevron_down } else { icons.chevron_up }}/>
      </button>
    </header>
    if not game.is_report_folded {
      <ul>
        for k, cause in @causes key k {
          <li><Swatch lure={cause.source}/>{explain(cause)}</li>
        }
      </ul>
      <footer>
        <p>{how_people_fared(game.tonight.people_left_in_the_dark())}</p>
        <button class="small" on.click={game.return_to_dusk()}>"Try again"</button>
        <button class="primary small" on.click={game.go_on()}>
          if game.tonight.number < night_count { "Next night" } else { "Finish the season" }
        </button>
      </footer>
    }
  </section>
}

data Label { source: Source, box: Rectangle }

// One for each lamp that stranded a turtle.
view Labels(causes: [Blame]) {
  var blamed = causes
    .filter(cause => cause.stranded > 0)
    .filter_map(cause => game.tonight.lamp(try cause.source))
  var crowding = Crowding.of(game.tonight.colony.tracks)
  live placed = labels_for(@blamed, framing.camera, framing.toolbar_buttons, @crowding)

  for label in @placed key label.source {
    (x, y) =
      framing.camera.point_in_window((label.box.left + label.box.right) / 2, label.box.bottom)
    <p
      class="caption label"
      style.left="{x}px"
      style.top="{y}px"
      style.width="{label_width(label.source)}px"
      style.line-height="{label_height}px"
    >
      <Swatch lure={label.source}/>{label.source.title}
    </p>
  }
}

fn labels_for(blamed: [Lamp], camera: Camera, toolbar: Rect?, crowding: Crowding) -> List<Label> {
  requests = blamed.map(lamp => Request.of(lamp.source, lamp.at, camera))
  boxes = place_labels(requests, camera.area_under(toolbar else return []), crowding)
  List.filled_by(blamed.size, k => Label { source: blamed[k].source, box: boxes[k] })
}

pub view StarRow(earned: Stars) {
  <span class="stars" role="img" aria-label="{earned} of {most_stars} stars">
    {"★".repeat(earned) + "☆".repeat(most_stars - earned)}
  </span>
}

// A dot in the color of the tracks.
view Swatch(lure: Source?) {
  color = lure.map(ink) else seaward_ink

  <i
    class="swatch"
    style.background-color="rgb({color >> 16} {(color >> 8) & 255} {color & 255})"
  ></i>
}

fn explain(cause: Blame) -> Text {
  match (cause.source, cause.stranded) {
    (some(source), 0) => "{source.title} stranded nobody"
    (some(source), stranded) => "{source.title} stranded {stranded}"
    (none, 0) => "Teal follows no lamp"
    (none, stranded) => "Teal follows no lamp. Dunes and footprints stranded {stranded}"
  }
}

fn how_people_fared(in_the_dark: Int) -> Text {
  if in_the_dark == 0 { return "Everyone walked home by lamplight." }
  people = in_the_dark.with_noun("person", "people")
  "{people} needed a flashlight."
}
