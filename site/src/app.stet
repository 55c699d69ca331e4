// The page: it moves the world on by ticks, and draws it on each frame.
import browser
import gpu
import graphics
import widgets/shortcuts { Command, Listener }
import ./controls
import ./panel { Gauges, Invitation, Journey }
import ./picture/drawing
import ./readout { Ending }
import ./scores
import ./timing { ticks_per_second }
import ./world { World }

const tick_seconds = 1.0 / F64(ticks_per_second)

// The shaders work on every pixel, so a very large screen gets a smaller picture.
const most_pixels = 2_400_000

type Shortcut = undo

const commands = [Command { id: Shortcut.undo, label: "Undo", keys: "backspace" }]

var listener = Listener()
var screen: HTMLCanvasElement? = none
var has_gpu: Bool? = none

// The world keeps nothing on the GPU, so it outlasts one that's taken away.
var world = World(1)
live readout = @world.readout()

// It's shown from when a hunt ends until a flat is next started.
var ending: Ending? = none

// Nothing turns Watch on, or starts a hunt while it's on, without the hunt knowing.
tested claim if controls.is_watching and @world.hunt is some(hunt) {
  hunt.was_watched or hunt.stage != :under_way
}

// A browser may take its GPU away, as after a long sleep, and then have none for a while.
task find_gpu {
  loop {
    @has_gpu = await gpu.start()
    if @has_gpu == true {
      await gpu.lost()
      @has_gpu = none
    }

    await sleep(2s)
  }
}

task play {
  run while @has_gpu == true and @screen is some(canvas)

  var last_frame = await Window.next_frame(), unspent = tick_seconds / 4.0
  loop {
    now = await Window.next_frame()

    // Ticks are all the same length. A hidden tab gets no frames, so the gap is limited.
    unspent = min(unspent + (now - last_frame) / 1000.0, 4.25 * tick_seconds)
    last_frame = now
    while unspent >= tick_seconds {
      advance()
      unspent -= tick_seconds
    }

    if controls.is_watching and @world.is_stale() { next_flat() }
    graphics.resize_to_display(canvas, most_pixels)
    drawing.draw(@world, canvas)
  }
}

fn advance() {
  was_over = @world.crossing.is_over()
  @world.advance(controls.next_tug(@world))
  if not was_over and @world.crossing.is_over() and @world.hunt is some(hunt) {
    @ending = scores.record(hunt)
  }
}

// Watch may be off again before the next tick, so these two tell the hunt at once.
fn toggle_watching() {
  controls.set_watching(not controls.is_watching)
  if controls.is_watching { @world.note_watched() }
}

fn next_flat() {
  @world.next_flat()
  @ending = none
  if controls.is_watching { @world.note_watched() }
}

fn toggle_hunting() {
  controls.set_watching(false)
  @world.toggle_hunting()
  @ending = none
}

fn undo() {
  if not @world.can_undo() { return }
  controls.note_undo()
  @world.undo()
}

fn key_down(event: KeyEvent) {
  if @listener.press(event, commands) is some(:undo) { undo() } else { controls.key_down(event) }
}

view Page() {
  <main
    class="light"
    class.hunting={@readout.hunt is not none}
    on.keydown={key_down(event)}
    on.keyup={controls.key_up(event)}
    on.contextmenu={controls.ask_for_menu(event)}
  >
    <canvas
      role="img"
      aria-label="A walker whose red boots are stuck in a mudflat, which is cut away to show its sand, ooze and clay."
      on.mount={@screen = element}
      on.pointerdown={controls.press(event)}
      on.pointermove={controls.move(event)}
      on.pointerup={controls.lift(event)}
      on.pointercancel={controls.lift(event)}
    ></canvas>
    if @has_gpu == false {
      <p class="panel no-gpu">"This page needs WebGPU."</p>
    } else {
      <Gauges readout={@readout} ending={@ending}/>
      <Journey
        readout={@readout}
        is_watching={controls.is_watching}
        can_undo={@world.can_undo()}
        on.watch={toggle_watching()}
        on.restart={next_flat()}
        on.hunt={toggle_hunting()}
        on.undo={undo()}
      />
      if controls.is_watching { <Invitation/> }
    }
  </main>
}
