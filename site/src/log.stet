// The table of this channel's earlier trials, or of its races.
import fields
import icons { Icon }
import extra/data_table
import widgets/dialog
import widgets/toasts
import ./entry { Entry }
import ./logbook
import ./player
import ./score

pub data Line { number: Int, outcome: Text, steps: Int }
pub Line is fields.Fields

live noun = player.mode.noun
live entries = logbook.entries(player.water, player.mode)
live best = entry.best_of(@entries).map(at => @entries[at].number)
live pins = entry.pins_in(@entries)

// A row that's removed never hears the pointer or the focus leave it.
task let_go_of_lost_row {
  run while logbook.pointed is some(number) and not @entries.any(trial => trial.number == number)

  logbook.point_at(none)
}

fn line_of(trial: Entry) -> Line {
  Line { number: trial.number, outcome: trial.outcome(), steps: trial.rowed.size }
}

action ask_to_rub_out() {
  skip if running

  (water, mode) = (player.water, player.mode)
  if await dialog.confirm(
    "Rub out every {if @pins > 0 { "unpinned " } else { "" }}{@noun} on {water.title}?",
    detail: if @pins > 0 {
      "{@pins.with_noun("pinned {@noun}", "pinned {@noun}s")} will stay."
    } else {
      ""
    },
    accept: "Rub them out",
    is_destructive: true,
  ) {
    logbook.rub_out(water, mode)
  }
}

fn pin_or_unpin(trial: Entry) {
  if not logbook.set_pin(player.water, player.mode, trial.number, not trial.is_pinned) {
    toasts.show(
      "Only {entry.most_pins} of a channel's {@noun}s can be pinned. Unpin one first.",
      kind: :warning,
    )
  }
}

pub fn load(trial: Entry) {
  score.replace_rhythm(trial.rhythm)
  player.restart()
}

pub view TrialLog() {
  live columns = [
    data_table.column("number", "No."),
    data_table.column("outcome", "Outcome"),
    data_table.column("steps", "Steps", numeric: true),
    data_table.actions_column("Its rhythm"),
  ]
  live table = data_table.table(@entries.reversed().map(line_of), line => "{line.number}", @columns)

  <section class="log" aria-label="Earlier {@noun}s">
    <header>
      <h2>"Earlier {@noun}s"</h2>
      if @entries.size > @pins {
        <button class="ghost small" on.click={ask_to_rub_out()}>"Rub out"</button>
      }
    </header>
    if @entries.is_empty() {
      <p>"None here yet. Press Row, and each new course will stay on the chart in pencil."</p>
    } else {
      <data_table.Table
        table={@table}
        label="{if player.mode == :race { "Races" } else { "Trials" }} on {player.water.title}"
        cards={false}
      >
        view row(index, row) {
          <data_table.TableRow
            table={@table}
            index={index}
            row={row}
            cell={Cell}
            on.pointerenter={logbook.point_at(row.record.number)}
            on.pointerleave={logbook.point_at(none)}
            on.focusin={logbook.point_at(row.record.number)}
            on.focusout={logbook.point_at(none)}
          />
        }
      </data_table.Table>
    }
  </section>
}

view Cell(line: Line, field: Text) {
  trial = @entries.first_where(it => it.number == line.number) else return

  match field {
    "number" => <span class="numbered"><Pin trial={trial}/>"{line.number}"</span>
    "outcome" => {
      <span class.home={trial.is_home()}>{line.outcome}</span>
      if @best == line.number { " " <mark>"best"</mark> }
      if trial.is_pinned { " " <em>"pinned"</em> }
      if trial.standing(player.water) is some(standing) {
        " " <small class="standing">{standing.label()}</small>
      }
      if trial.was_edited() { " " <small>"edited on the way"</small> }
    }
    "steps" => "{line.steps}"
    else => <button class="link" aria-label="Load {@noun} {line.number}" on.click={load(trial)}>
      "Load"
    </button>
  }
}

view Pin(trial: Entry) {
  <button
    class="ghost icon small"
    aria-label="Pin {@noun} {trial.number}"
    aria-pressed={trial.is_pinned}
    on.click={pin_or_unpin(trial)}
  >
    <Icon name={icons.pin}/>
  </button>
}
