// What the morning finds: how the night went, and which lights were to blame.
import icons { Icon }
import ./game
import ./labels { Labels }
import ./rules/colony { Blame }
import ./rules/outcome { Outcome, Stars, most_stars }
import ./rules/season { night_count }
import ./swatch { Swatch }

pub view Report() {
  // The tracks are finished, so there's no need to go through them again on each tick.
  var causes = game.tonight.colony.legend()
  live outcome = Outcome.of(game.tonight)

  <Labels causes={@causes}/>
  if not game.shows_report { return }
  <section class="report glass" aria-label="The morning's count">
    <header>
      <h2>"{@outcome.swimming} of {game.tonight.colony.laid} reached the sea"</h2>
      <StarRow earned={@outcome.stars}/>
      <button
        class="ghost icon small"
        aria-label="Details"
        data-tip={if game.is_report_folded { "Unfold" } else { "Fold away" }}
        aria-expanded={not game.is_report_folded}
        on.click={game.fold_report()}
      >
        <Icon name={if game.is_report_folded { icons.chevron_down } else { icons.chevron_up }}/>
      </button>
    </header>
    if not game.is_report_folded {
      <ul>
        for k, cause in @causes key k {
          <li><Swatch lure={cause.source}/>{explain(cause)}</li>
        }
      </ul>
      <footer>
        <p>{how_people_fared(game.tonight.people_left_in_the_dark())}</p>
        <button class="small" on.click={game.return_to_dusk()}>"Try again"</button>
        <button class="primary small" on.click={game.go_on()}>
          if game.tonight.number < night_count { "Next night" } else { "Finish the season" }
        </button>
      </footer>
    }
  </section>
}

pub view StarRow(earned: Stars) {
  <span class="stars" role="img" aria-label="{earned} of {most_stars} stars">
    {"★".repeat(earned) + "☆".repeat(most_stars - earned)}
  </span>
}

fn explain(cause: Blame) -> Text {
  match (cause.source, cause.stranded) {
    (some(source), 0) => "{source.title} stranded nobody"
    (some(source), stranded) => "{source.title} stranded {stranded}"
    (none, 0) => "Teal follows no lamp"
    (none, stranded) => "Teal follows no lamp. Dunes and footprints stranded {stranded}"
  }
}

fn how_people_fared(in_the_dark: Int) -> Text {
  if in_the_dark == 0 { return "Everyone walked home by lamplight." }
  people = in_the_dark.with_noun("person", "people")
  "{people} needed a flashlight."
}
