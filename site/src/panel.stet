// The words, gauges and buttons that lie over the picture.
import icons { Icon }
import widgets/shortcuts { KeyCaps }
import ./readout { Ending, Readout }
import ./scores
import ./walk/crossing { most_slips }

pub view Gauges(readout: Readout, ending: Ending?) {
  <section class="panel gauges hint-{readout.hint.name}" aria-label="The held boot">
    <div role="status">
      <h2>{readout.hint.title}</h2>
      <p>{readout.hint.advice}</p>
      if ending is some(it) { <p class="catch">{it.words()}</p> }
    </div>
    <Gauge name="Pull" value={readout.pull} limit={readout.grip} need={none}/>
    <Gauge name="Suction" value={readout.suction} limit={none} need={readout.hunt?.need}/>
  </section>
}

// A gauge with a `limit` marks it as the boot's grip, and one with a `need` as a cockle's.
view Gauge(name: Str, value: Int, limit: Int?, need: Int?) {
  <div class="gauge" class.strain={limit is not none} class.over={value > (limit else 100)}>
    <span>{name}</span>
    <div
      class="track"
      role="meter"
      aria-label={name}
      aria-valuemin="0"
      aria-valuemax="100"
      aria-valuenow={value}
    >
      <div class="fill" style.width="{value}%"></div>
      if limit is some(grip) { <div class="grip" style.left="{grip}%">"grip {grip}"</div> }
      if need is some(least) {
        <div class="need" style.left="{least}%">"needs {least}"</div>
      }
    </div>
    <span class="number">"{value}"</span>
  </div>
}

pub view Journey(
  readout: Readout,
  is_watching: Bool,
  can_undo: Bool,
  on.watch,
  on.restart,
  on.hunt,
  on.undo,
) {
  <section class="panel journey" aria-label="The crossing">
    <h1>"Boot in the Mud"</h1>
    <progress aria-label="Way across" max="100" value={readout.progress}></progress>
    <p class="tally">
      <span>"{readout.progress}% across"</span>
      <span>{readout.clock()}</span>
      <span>"Slips: {readout.slips} of {most_slips}"</span>
    </p>
    if readout.hunt is some(hunt) {
      <p class="haul">
        <span>"Flat {hunt.flat}"</span>
        <strong>"Bucket: {hunt.worth}"</strong>
        <span>
          if scores.best(hunt.flat) is some(best) { "Best: {best}" } else { "No best" }
        </span>
        <span class.flooded={hunt.seconds_to_tide == 0}>{hunt.tide()}</span>
      </p>
    }
    <div class="row">
      <button class="small" aria-pressed={is_watching} on.click={on.watch()}>
        <Icon name={icons.eye}/>"Watch"
      </button>
      <button class="small" on.click={on.restart()}>
        <Icon name={icons.rotate_ccw}/>"New flat"
      </button>
      <button class="small" aria-pressed={readout.hunt is not none} on.click={on.hunt()}>
        <Icon name={icons.shell}/>"Cockles"
      </button>
      <button
        class="small"
        aria-keyshortcuts="Backspace"
        disabled={not can_undo}
        on.click={on.undo()}
        on.pointerup={if is_finger_lifted_inside(event) { on.undo() }}
      >
        <Icon name={icons.undo_2}/>"Undo"
      </button>
    </div>
  </section>
}

// A finger makes no click while another one is holding the leg, so Undo looks for it to lift.
fn is_finger_lifted_inside(event: PointerEvent) -> Bool {
  event.touch and 0.0 <= event.x <= event.width and 0.0 <= event.y <= event.height
}

pub view Invitation() {
  <p class="panel invitation">
    <strong>"Press anywhere to take the leg."</strong>
    " Drag up to pull, and sideways to rock. "
    <span class="wide-only">
      "Or use "
      <KeyCaps keys="up"/> <KeyCaps keys="down"/> <KeyCaps keys="left"/> <KeyCaps keys="right"/>
    </span>
  </p>
}
