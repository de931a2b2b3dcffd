// What the morning finds: how the night went, and which lights were to blame.
import icons { Icon }
import ./captions { Caption }
import ./game
import ./picture/tracks { ink, seaward_ink }
import ./rules/colony { Blame, Track }
import ./rules/geometry { Spot, spot }
import ./rules/lamps { Lamp }
import ./rules/outcome { Outcome, Stars, most_stars }
import ./rules/season { night_count }
import ./rules/town

pub view Report() {
  // The tracks are finished, so there's no need to go through them again on each tick.
  var causes = game.tonight.colony.legend()
  live outcome = Outcome.of(game.tonight)

  for k, cause in @causes key k {
    if cause.stranded > 0
        and cause.source is some(source)
        and game.tonight.lamp(source) is some(lamp) {
      <Label lamp={lamp} cause={cause}/>
    }
  }

  if not game.shows_report { return }
  <section class="report glass" aria-label="The morning's count">
    <header>
      <h2>"{@outcome.swimming} of {game.tonight.colony.laid} reached the sea"</h2>
      <StarRow earned={@outcome.stars}/>
      <button
        class="ghost icon small"
        aria-label="Details"
        data-tip={if game.is_report_folded { "Unfold" } else { "Fold away" }}
        aria-expanded={not game.is_report_folded}
        on.click={game.fold_report()}
      >
        <Icon name={if game.is_report_folded { icons.chevron_down } else { icons.chevron_up }}/>
      </button>
    </header>
    if not game.is_report_folded {
      <ul>
        for k, cause in @causes key k {
          <li><Swatch cause={cause}/>{explain(cause)}</li>
        }
      </ul>
      <footer>
        <p>{how_people_fared(game.tonight.people_left_in_the_dark())}</p>
        <button class="small" on.click={game.return_to_dusk()}>"Try again"</button>
        <button class="primary small" on.click={game.go_on()}>
          if game.tonight.number < night_count { "Next night" } else { "Finish the season" }
        </button>
      </footer>
    }
  </section>
}

view Label(lamp: Lamp, cause: Blame) {
  var place = label_place(lamp.at, game.tonight.colony.tracks)

  <Caption above={@place}><Swatch cause={cause}/>{lamp.source.title}</Caption>
}

// Where a label may stand, in centimeters from its lamp, with the best first.
const label_offsets: List<(Int, Int)> = [
  (0, 330), (0, -90), (450, -90), (-450, -90), (450, 330), (-450, 330), (0, -400), (0, 600),
]

// A street lamp's label is on its town side. Out on the beach, tracks can come from any side, so a
// label goes wherever it covers the fewest.
fn label_place(lamp: Spot, tracks: [Track]) -> Spot {
  places = label_offsets.map(((east, south)) => spot(lamp.x + east, lamp.y + south))
  if places[0].y > town.promenade.top { return places[0] }
  places.min_by(place => tracks.count(track => is_under_label(track.to, place)))
    else panic("there are several places")
}

// In a small window, a label is about eleven meters by two.
fn is_under_label(at: Spot, place: Spot) -> Bool {
  (at.x - place.x).abs() <= 550 and place.y - 230 <= at.y <= place.y
}

pub view StarRow(earned: Stars) {
  <span class="stars" role="img" aria-label="{earned} of {most_stars} stars">
    {"★".repeat(earned) + "☆".repeat(most_stars - earned)}
  </span>
}

// A dot in the color of the tracks.
view Swatch(cause: Blame) {
  color = cause.source.map(ink) else seaward_ink

  <i
    class="swatch"
    style.background-color="rgb({color >> 16} {(color >> 8) & 255} {color & 255})"
  ></i>
}

fn explain(cause: Blame) -> Text {
  match (cause.source, cause.stranded) {
    (some(source), 0) => "{source.title} stranded nobody"
    (some(source), stranded) => "{source.title} stranded {stranded}"
    (none, 0) => "Teal follows no lamp"
    (none, stranded) => "Teal follows no lamp. Dunes and footprints stranded {stranded}"
  }
}

fn how_people_fared(in_the_dark: Int) -> Text {
  if in_the_dark == 0 { return "Everyone walked home by lamplight." }
  people = in_the_dark.with_noun("person", "people")
  "{people} needed a flashlight."
}
