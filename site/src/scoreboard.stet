// The words and figures along the top of the window.
import ./commands
import ./game
import ./rules/night { Night }
import ./rules/season { night_count }
import ./rules/ticks { ticks_per_second }

pub view Scoreboard() {
  live tally = game.tonight.colony.tally()
  live walkers = game.tonight.walkers.size
  live home = game.tonight.walkers.count(walker => walker.is_home())

  <header class="scoreboard">
    <hgroup>
      <h1>"The Brightest Horizon"</h1>
      <p>
        "Night {game.tonight.number} of {night_count} · {game.tonight.beach.moon.title} · "
        {what_comes_next(game.tonight)}
      </p>
      <output class="rescues">
        "{game.tonight.rescues_left.with_noun("rescue", "rescues")} left"
      </output>
    </hgroup>
    <div class="figures">
      <dl>
        <div><dt>"Crawling"</dt><dd>"{@tally.crawling}"</dd></div>
        <div class="swimming"><dt>"Swimming"</dt><dd>"{@tally.swimming}"</dd></div>
        <div class="waiting"><dt>"Awaiting rescue"</dt><dd>"{@tally.waiting}"</dd></div>
        <div class="people"><dt>"Paths lit"</dt><dd>"{game.forecast.percent_lit()}%"</dd></div>
        <div class="people"><dt>"People home"</dt><dd>"{@home}/{@walkers}"</dd></div>
      </dl>
      <SeasonBar/>
    </div>
  </header>
}

view SeasonBar() {
  <section class="season" aria-label="The season">
    <span>
      "{game.season.saved().with_commas()} saved · {game.season.stars().with_noun("star", "stars")}"
    </span>
    <button class="small" on.click={game.return_to_dusk()}>"Try again"</button>
    <button class="small" on.click={commands.run(:new_season)}>"New season"</button>
  </section>
}

fn what_comes_next(night: Night) -> Text {
  if night.sunrise is not none { return "Sunrise" }
  nest = night.next_nest() else return "The last nest is out"
  "Next nest in {(nest.due - night.tick).ceil_div(ticks_per_second)} s"
}
