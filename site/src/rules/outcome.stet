// How a night went.
import ./night { Night }

pub const most_stars = 3

pub type Stars = Int where 0 <= it <= most_stars
pub data Outcome { swimming: Size, waiting: Size, stars: Stars }

pub fn Outcome.of(morning: Night) -> Outcome {
  claim result.swimming == morning.colony.turtles.count(turtle => turtle.status == :swimming)
  claim result.waiting == morning.colony.turtles.count(turtle => turtle.status == :waiting)
  claim if morning.sunrise is not none { result.swimming + result.waiting == morning.colony.laid }

  tally = morning.colony.tally()
  Outcome {
    swimming: tally.swimming,
    waiting: tally.waiting,
    stars: stars(tally.swimming, morning.colony.laid, morning.people_left_in_the_dark()),
  }
}

// One is for saving half of the hatchlings, and one for nine in ten. Once half are saved, another
// is for leaving nobody in the dark.
fn stars(swimming: Int, hatched: Int, in_the_dark: Int) -> Stars {
  if swimming * 2 < hatched { return 0 }
  1 + (if swimming * 10 >= hatched * 9 { 1 } else { 0 }) + (if in_the_dark == 0 { 1 } else { 0 })
}
