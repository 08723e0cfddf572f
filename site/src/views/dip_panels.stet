// The settings of one track's dips: what it gives way to, and how quickly. Each panel can take
// the focus, so that a key isn't heard as the timeline's after a click beside a slider, or once the
// slider has gone.
import ../rules/dips { Timing, longest_fade, longest_hold, shortest_fade }
import ../rules/mix { Lane }
import ../rules/units { decibel, decibel_text, deepest_dip, seconds_text }
import ../state/editor
import ../state/selection
import ./controls { Slider, TrackName }

pub view GivingWay(lane: Lane) {
  <section class="panel dip-settings" aria-label="Giving way" tabindex="-1">
    <h2>
      <select
        aria-label="Track that gives way"
        value={lane.id}
        on.change={selection.show_dips_of(value)}
      >
        for choice in editor.lanes { <option value="{choice.id}">{choice.track.name}</option> }
      </select>
      "gives way to"
    </h2>
    for leader in editor.lanes {
      if leader.id != lane.id { <Leader lane={lane} leader={leader}/> }
    }
    <p>
      if editor.lanes.size == 1 {
        "Add another track, and this one can give way to it."
      } else {
        "Where two overlap, the deeper dip counts. They never add up."
      }
    </p>
  </section>
}

view Leader(lane: Lane, leader: Lane) {
  live depth = lane.track.gives_way_to.get(leader.id)

  fn set_giving_way(is_on: Bool) {
    editor.change(
      it => it.set_depth(
        lane.id,
        leader.id,
        if is_on { leader.track.kind.usual_depth } else { none },
      )
    )
  }

  <div class="setting kind-{leader.track.kind.name}">
    <label>
      <input
        type="checkbox"
        aria-label="Give way to {leader.track.name}"
        checked={@depth is not none}
        on.change={set_giving_way(checked)}
      />
      <TrackName track={leader.track}/>
    </label>
    if @depth is some(depth) {
      <Slider
        aria-label="Dip under {leader.track.name}"
        min="0"
        max={deepest_dip}
        step={decibel}
        amount={depth}
        text={decibel_text(-depth)}
        on.slide={editor.preview(it => it.set_depth(lane.id, leader.id, value))}
      />
    }
  </div>
}

pub view TimingPanel(lane: Lane) {
  live timing = lane.track.timing

  fn try_out(changed: Timing) { editor.preview(it => it.set_timing(lane.id, changed)) }

  <section class="panel dip-settings" aria-label="Timing" tabindex="-1">
    <h2>
      "Timing"
      <span class="badge">"{lane.bridged_pauses.size.with_noun("pause", "pauses")} bridged"</span>
    </h2>
    <TimeSetting
      label="Fade down"
      least={shortest_fade}
      most={longest_fade}
      time={@timing.fade_down}
      on.slide={try_out(Timing { ..@timing, fade_down: value })}
    />
    <TimeSetting
      label="Hold"
      least={0}
      most={longest_hold}
      time={@timing.hold}
      on.slide={try_out(Timing { ..@timing, hold: value })}
    />
    <TimeSetting
      label="Fade up"
      least={shortest_fade}
      most={longest_fade}
      time={@timing.fade_up}
      on.slide={try_out(Timing { ..@timing, fade_up: value })}
    />
    <p>
      "{lane.track.name} never rises in a pause that's shorter than the hold. Even a rise that you draw waits for it to end."
    </p>
  </section>
}

view TimeSetting(label: Str, least: Int, most: Int, time: Int, on.slide: Int) {
  <div class="setting">
    <span>{label}</span>
    <Slider
      aria-label={label}
      min={least}
      max={most}
      step="50"
      amount={time}
      text={seconds_text(time)}
      on.slide={on.slide(value)}
    />
  </div>
}
