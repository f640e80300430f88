// The tools for writing a rhythm, in a row below the boat.
import icons { Icon }
import ./commands
import ./rhythm { Meter, Stroke, seat_count }
import ./rower { Mark }
import ./score
import ./visit
import ./voices { Voices }

pub view Toolbar() {
  <div class="toolbar">
    <Brushes/>
    <Counts/>
    <select aria-label="Voices" value={score.voices} on.change={score.set_voices(value)}>
      for choice in Voices.all {
        <option value={choice.name}>{choice.title}</option>
      }
    </select>
    <div class="group">
      <button on.click={score.swap_sides()}><Icon name={icons.arrow_up_down}/>"Swap sides"</button>
      <Tool label="Shift to the bow" on.click={score.shift_to_bow()}>
        <Icon name={icons.chevrons_left}/>
      </Tool>
      <Tool label="Shift to the stern" on.click={score.shift_to_stern()}>
        <Icon name={icons.chevrons_right}/>
      </Tool>
      <Tool label="Clear the boat" disabled={score.plan.is_silent()} on.click={score.clear()}>
        <Icon name={icons.eraser}/>
      </Tool>
      <Tool label="Undo" disabled={not score.history.can_undo()} on.click={score.undo_step()}>
        <Icon name={icons.undo_2}/>
      </Tool>
      <Tool label="Redo" disabled={not score.history.can_redo()} on.click={score.redo_step()}>
        <Icon name={icons.redo_2}/>
      </Tool>
      <Tool label="Copy a link" on.click={visit.copy_link()}><Icon name={icons.link}/></Tool>
      <Tool label="Help" on.click={commands.show_help()}>
        <Icon name={icons.circle_question_mark}/>
      </Tool>
    </div>
  </div>
}

// These are also the key to the marks on the water.
view Brushes() {
  <div class="group" role="group" aria-label="What a click gives">
    <button
      class="ghost"
      aria-pressed={score.brush is none}
      data-tip="Each click gives the next stroke"
      on.click={score.set_brush(none)}
    >
      "In turn"
    </button>
    for stroke in [Stroke.dip, Stroke.pull, Stroke.shout, Stroke.rest] {
      <button class="ghost" aria-pressed={score.brush == stroke} on.click={score.set_brush(stroke)}>
        <svg class="sample" viewBox="-11 -12 22 24" aria-hidden="true"><Mark stroke={stroke}/></svg>
        {stroke.label}
      </button>
    }
  </div>
}

view Counts() {
  <div class="group">
    <select aria-label="Repeat edits" value={score.spacing} on.change={score.set_spacing(value)}>
      <option value={seat_count}>"Edit one seat"</option>
      for spacing in [24, 16, 12, 8, 6, 4] {
        <option value={spacing}>"Edit every {spacing}th"</option>
      }
    </select>
    <select aria-label="Thump" value={score.plan.meter} on.change={score.set_meter(value)}>
      for meter in Meter.all {
        <option value={meter.name}>"Thump in {meter.name}"</option>
      }
    </select>
  </div>
}

view Tool(label: Str, children: view(), ...button) {
  <button class="ghost icon" aria-label={label} data-tip={label} ...>children()</button>
}
