// The hopper loads, and where each one goes in.
import fields
import extra/data_table
import ../drawing/route
import ../rules/ends
import ../rules/loads { Load, RefillAt }
import ../state/desk
import ../state/outcome
import ./map { Marker }
import ./words

// With more stops than this, the table scrolls.
const max_stops_shown = 12

data Stop { number: Int, point: route.Point, meters_from_end: Int?, passes: Text, kilograms: Int }
Stop is fields.Fields

live stops = List.filled_by(
  outcome.hopper_loads.size,
  index => stop_for(index + 1, outcome.hopper_loads[index]),
)

fn stop_for(number: Int, load: Load) -> Stop {
  (first, last) = (load.first_pass + 1, load.last_pass + 1)
  Stop {
    number,
    point: route.first_spread(outcome.driven, outcome.driven.passes[load.first_pass]),
    meters_from_end: outcome.distances_from_end[load.first_pass],
    passes: if first == last { "{first}" } else { "{first}–{last}" },
    kilograms: load.kilograms,
  }
}

pub view Refills() {
  live columns = [
    data_table.column("number", "Stop", sortable: false, width: 48),
    data_table.column("where", "Where", width: 124, cell_class: "wrap", has_data: false),
    data_table.column("passes", "Passes", sortable: false, width: 64, cell_class: "wrap"),
    data_table.column("kilograms", "Load", sortable: false, width: 80),
  ]

  // The stops are one page. A long list would only draw the rows that are in view, and the Print
  // button gives it no chance to draw the rest.
  live one_page = data_table.Query { page_size: max(@stops.size, 1) }
  live table = data_table.table(@stops, stop => "{stop.number}", @columns, query: @one_page)
  live end = desk.refill_at.label.lower_ascii()
  live has_far_stop = @stops.any(stop => stop.meters_from_end is not none)
  live is_long = @stops.size > max_stops_shown

  <section class="panel" id="refills" aria-labelledby="refills-title">
    <header><h2 id="refills-title">"Refill points"</h2><EndChoice/></header>
    <data_table.Table
      table={@table}
      label="Hopper loads"
      empty="No loads are planned."
      cards={false}
      class="rows"
      class.long={@is_long}
    >
      view cell(stop, column) {
        match column {
          "number" => <span class="pin refill">"{stop.number}"</span>
          "where" => {
            <Position point={stop.point}/>
            if stop.meters_from_end is some(meters) {
              " " <b class="distance warning">"{meters.with_commas()} m from the {@end}"</b>
            }
          }
          "passes" => "{stop.passes}"
          else => "{words.kilograms(stop.kilograms)}"
        }
      }
    </data_table.Table>
    if @is_long {
      <p class="note scroll-note">
        "Scroll the table to see all {@stops.size.with_commas()} stops."
      </p>
    }
    if not @stops.is_empty() {
      <p class="total">
        <span>"Total loaded in {@stops.size.with_noun("stop", "stops")} "</span>
        <b>{words.kilograms(@stops.sum(stop => stop.kilograms))}</b>
      </p>
    }
    <p class="note">
      "Each load lasts for whole passes. "
      match desk.refill_at {
        :either_end => {}
        :start_end if @has_far_stop => "The start end is where pass 1 starts. "
        :far_end if @has_far_stop => "The far end is where pass 1 finishes. "
        :start_end => "Refills are at the end where pass 1 starts. "
        :far_end => "After stop 1, refills are at the end where pass 1 finishes. "
      }
      if @has_far_stop {
        "A refill that's over {ends.near_meters} m from it, along the passes, gives its distance. "
      }
      if desk.field.boundary is none {
        "Positions are from the map's south-west corner."
      } else {
        "Positions are latitude and longitude."
      }
    </p>
  </section>
}

// On the job sheet, only the end that's chosen shows.
view EndChoice() {
  <div class="refill-at" role="group" aria-labelledby="refill-at-title">
    <span class="note" id="refill-at-title">"Refill at"</span>
    <div class="segmented">
      for end in RefillAt.all {
        <button
          class="small"
          aria-pressed={end == desk.refill_at}
          on.click={desk.change(job => job.refill_at = end)}
        >
          {end.label}
        </button>
      }
    </div>
  </div>
}

// It can only break at its comma.
view Position(point: route.Point) {
  (first, second) = match desk.field.boundary {
    some(line) => line.frame.coordinates(point.x, F64(desk.field.height_meters()) - point.y)
    none => words.coordinates(desk.field, point)
  }

  <span class="coordinate">"{first},"</span>" "<span class="coordinate">{second}</span>
}

pub view RefillMarkers() {
  for stop in @stops key stop.number {
    <Marker field={desk.field} x={stop.point.x} y={stop.point.y} class="refill">
      <circle r="8"/>
      <text>"{stop.number}"</text>
    </Marker>
  }
}
