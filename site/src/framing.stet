// Where the map is in the window. This holds the page's camera, and keeps it fitted to the window.
import page { Rect }
import extra/gestures { Motion }
import ./camera { Camera, Covered }
import ./game
import ./rules/geometry { Spot }

pub var camera = Camera(1.0, 1.0)

// Where the toolbar's buttons are in the window, while they're drawn.
pub var toolbar_buttons: Rect? = none

// The attempt that the map was last fitted to the window for.
var fitted_attempt: Size = 0

pub fn follow(motion: Motion) { @camera.follow(motion) }
pub fn show(at: Spot) { @camera.show(at) }
pub fn zoom_about(at: Spot, scale: F64) { @camera.zoom_about(at, scale) }

// This runs on each frame, since the window may have changed.
pub fn keep_up(width: F64, height: F64) {
  fit_camera(width, height)
  find_toolbar_buttons()
}

// The map stays where it's put from night to night, unless the window is so cramped that the
// promenade may have been left behind the toolbar. The season's summary has no toolbar.
fn fit_camera(width: F64, height: F64) {
  is_resized = not @camera.fits(width, height)
  if not is_resized and @fitted_attempt == game.attempt { return }
  @fitted_attempt = game.attempt
  opening = Camera(width, height, covered: measure_covered(height))
  if is_resized or (opening.is_cramped and not game.season.is_finished()) { @camera = opening }
}

// The promenade runs right across the window and is needed by night, so it has to clear the whole
// strip that has the toolbar and the hint above it.
fn measure_covered(height: F64) -> Covered {
  Covered {
    above: page.rect(".scoreboard")?.height else 0.0,
    below: height - (page.rect(".toolbar")?.y else height),
  }
}

// A label only has to clear the buttons, since it can stand beside them and the morning has no
// hint.
fn find_toolbar_buttons() {
  box = page.rect(".toolbar .glass")

  // Each write has the labels placed again.
  if box != @toolbar_buttons { @toolbar_buttons = box }
}
