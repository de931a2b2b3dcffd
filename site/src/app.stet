// The page. It keeps time for the game, and has it drawn on each frame.
import browser
import gpu
import graphics
import widgets/dialog
import widgets/toasts
import widgets/tooltips
import ./captions { FocusCaption, KeyCursor, NextNest }
import ./commands
import ./controls
import ./framing
import ./game
import ./picture/painter { Painter }
import ./report { Report }
import ./rules/ticks { ticks_per_second }
import ./scoreboard { Scoreboard }
import ./summary { Summary }
import ./toolbar { Help, Toolbar }
import ./troubles { Troubles }

const tick_ms = 1000.0 / F64(ticks_per_second)

// A hidden tab gets no frames, and the night shouldn't leap ahead when it's shown again.
const longest_frame_ms = 300.0

var screen: HTMLCanvasElement? = none
var has_gpu: Bool? = none

// A browser may take its GPU away, as after a long sleep, and then have none for a while.
task find_gpu {
  loop {
    @has_gpu = await gpu.start()
    if @has_gpu == true {
      await gpu.lost()
      @has_gpu = none
    }

    await sleep(2s)
  }
}

task play {
  run while @has_gpu == true and @screen is some(canvas)

  var painter = Painter()
  var last_frame = await Window.next_frame(), unspent_ms = tick_ms / 4.0
  loop {
    now = await Window.next_frame()
    unspent_ms += min(now - last_frame, longest_frame_ms)
    last_frame = now
    while unspent_ms >= tick_ms {
      controls.work_the_sand()
      if not commands.is_in_dialog { game.tick() }
      unspent_ms -= tick_ms
    }

    game.update_outlook()
    graphics.resize_to_display(canvas, most_pixels: 3_000_000)
    framing.keep_up(F64(canvas.client_width), F64(canvas.client_height))
    is_still = game.pace == :paused or commands.is_in_dialog
    part_tick = if is_still { 0.0 } else { unspent_ms / tick_ms }
    painter.draw(
      canvas,
      game.tonight,
      game.attempt,
      game.forecast,
      controls.in_focus,
      F32(part_tick),
      framing.camera.in_meters(),
    )
  }
}

view Page() {
  <main class="dark" on.keydown={commands.press(event)}>
    <canvas
      role="img"
      class.over-lamp={controls.in_focus is some(:lamp(_))}
      aria-label="A resort beach at night, with the sea above it and a lamplit town below."
      on.mount={@screen = element}
      on.pointerdown={controls.press(event)}
      on.pointermove={controls.move(event)}
      on.pointerup={controls.lift(event)}
      on.pointercancel={controls.cancel(event)}
      on.pointerleave={controls.leave()}
      on.contextmenu={event.prevent_default()}
      on.wheel={controls.zoom(event)}
    ></canvas>
    <KeyCursor/>
    <FocusCaption/>
    if game.season.is_finished() {
      <Summary/>
    } else {
      <NextNest/>
      <Scoreboard/>
      if game.tonight.sunrise is not none { <Report/> } else { <Troubles key={game.attempt}/> }
      <Toolbar/>
    }
    <dialog.ConfirmDialog/>
    <tooltips.Tooltips/>
    <toasts.ToastList/>
    if commands.shows_help { <Help/> }
    if @has_gpu == false {
      <p class="no-gpu">"This page needs a browser that has WebGPU."</p>
    }
  </main>
}
