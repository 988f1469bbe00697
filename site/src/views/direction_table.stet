import fields
import icons { Icon }
import extra/data_table
import ../drawing/words
import ../rules/directions { Trial }
import ../rules/geometry { Bearing }
import ../state/comparison
import ../state/desk

// Rows sort by `on_target`, which still tells apart those whose `score` is held at 99.9.
data Row { bearing: Bearing, on_target: Int, score: F64, passes: Int, loads: Int?, kilograms: Int }
Row is fields.Fields

fn Row.new(trial: Trial) -> Row {
  Row {
    bearing: trial.bearing,
    on_target: trial.tally.on_target,
    score: trial.tally.score(),
    passes: trial.passes,
    loads: trial.load_count,
    kilograms: trial.kilograms,
  }
}

fn drive_toward(bearing: Bearing) { desk.change(job => job.bearing = bearing) }

pub view DirectionTable() {
  live columns = [
    data_table.column("bearing", "Drive"),
    data_table.column("on_target", "On target"),
    data_table.column("passes", "Passes"),
    data_table.column("loads", "Loads"),
    data_table.column("kilograms", "kg"),
  ]
  live rows = comparison.trials.map(trials => trials.map(trial => Row(trial)))
  live table =
    data_table.table(@rows, row => "{row.bearing}", @columns, is_loading: comparison.is_stale)

  <section class="panel" id="directions" aria-labelledby="directions-title">
    <header><h2 id="directions-title">"Driving directions"</h2><Advice/></header>
    <data_table.Table table={@table} label="Driving directions" cards={false} class="rows">
      view cell(row, column) {
        match column {
          "bearing" => <Choice bearing={row.bearing}/>
          "on_target" => <Score
            percent={row.score}
            is_best={comparison.best?.bearing == row.bearing}
          />
          "passes" => "{row.passes}"
          "loads" => if row.loads is some(count) {
            "{count}"
          } else {
            <span class="danger">"Runs out"</span>
          }
          else => "{row.kilograms.with_commas()}"
        }
      }
    </data_table.Table>
  </section>
}

view Advice() {
  if comparison.best is some(best) {
    if best.bearing == desk.bearing {
      <span class="badge success">"{best.bearing}° is the best of these"</span>
    } else {
      <button class="primary small" on.click={drive_toward(best.bearing)}>
        "Use the best, {best.bearing}°"
      </button>
    }
  } else {
    <span class="note">
      if comparison.is_stale { "Comparing…" } else { "None can be driven" }
    </span>
  }
}

view Choice(bearing: Bearing) {
  <button
    class="plain bearing"
    aria-label="Drive at {bearing}°"
    aria-pressed={bearing == desk.bearing}
    on.click={drive_toward(bearing)}
  >
    <span style.rotate="{bearing}deg"><Icon name={icons.move_vertical}/></span>
    "{bearing}°"
  </button>
}

view Score(percent: F64, is_best: Bool) {
  <span class="score" class.best={is_best}>
    <span class="bar"><span style.width="{percent}%"></span></span>
    {words.percent(percent)}
  </span>
}
