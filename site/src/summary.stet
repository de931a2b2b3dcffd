// How a finished season went.
import fields
import extra/data_table
import widgets/dialog
import ./commands
import ./game
import ./report { StarRow }
import ./rules/outcome { Stars, most_stars }
import ./rules/season { night_count }

data Line { night: Int, swimming: Int, waiting: Int, stars: Stars }

pub Line is fields.Fields

fn column(field: Str, label: Str) -> data_table.Column {
  data_table.column(field, label, sortable: false, numeric: true)
}

pub view Summary() {
  live lines = List.filled_by(game.season.outcomes.size, k => {
    outcome = game.season.outcomes[k]
    Line {
      night: k + 1,
      swimming: outcome.swimming,
      waiting: outcome.waiting,
      stars: outcome.stars,
    }
  })

  live columns = [
    column("night", "Night"), column("swimming", "Swimming"), column("waiting", "Waiting"),
    column("stars", "Stars"),
  ]
  live nights = data_table.table(@lines, line => "{line.night}", @columns)

  // There's no night left to go back to, so Escape doesn't close it.
  <dialog.AlertDialog class="summary" aria-label="The season's summary" on.close={}>
    <div class="stack">
      // With the focus on its button, a second press of Enter would throw the summary away.
      <h2 tabindex="-1" autofocus>"The season is over"</h2>
      <data_table.Table table={@nights} label="Nights" cards={false}>
        view cell(line, field) {
          if field == "stars" {
            <StarRow earned={line.stars}/>
          } else {
            "{@nights.cell_text(line, field)}"
          }
        }
      </data_table.Table>
      <dl>
        <div><dt>"Total swimming"</dt><dd>{game.season.saved().with_commas()}</dd></div>
        <div><dt>"Total waiting"</dt><dd>{game.season.waiting().with_commas()}</dd></div>
        <div>
          <dt>"Total stars"</dt><dd>"{game.season.stars()} of {night_count * most_stars}"</dd>
        </div>
      </dl>
      <p>"Most saved in a season: {game.season.record.with_commas()}"</p>
      <button class="primary" on.click={commands.run(:new_season)}>"New season"</button>
    </div>
  </dialog.AlertDialog>
}
