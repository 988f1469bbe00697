// The table of hopper loads, with where each one goes in.
import extra/data_table
import ../drawing/words
import ../rules/ends
import ../rules/loads { RefillAt }
import ../rules/points { Point }
import ../state/desk
import ../state/stops

// With more stops than this, the table scrolls.
const max_stops_shown = 12

pub view Refills() {
  live columns = [
    data_table.column("number", "Stop", sortable: false, width: 48),
    data_table.column("where", "Where", width: 124, cell_class: "wrap", has_data: false),
    data_table.column("passes", "Passes", sortable: false, width: 64, cell_class: "wrap"),
    data_table.column("kilograms", "Load", sortable: false, width: 80),
  ]

  // The stops are one page. A long list would only draw the rows that are in view, and the Print
  // button gives it no chance to draw the rest.
  live one_page = data_table.Query { page_size: max(stops.all.size, 1) }
  live table = data_table.table(stops.all, stop => "{stop.number}", @columns, query: @one_page)
  live end = desk.refill_at.label.lower_ascii()
  live is_long = stops.all.size > max_stops_shown

  <section class="panel" id="refills" aria-labelledby="refills-title">
    <header><h2 id="refills-title">"Refill points"</h2><EndChoice/></header>
    <data_table.Table
      table={@table}
      label="Hopper loads"
      empty="No loads are planned."
      cards={false}
      class="rows"
      class.long={@is_long}
    >
      view cell(stop, column) {
        match column {
          "number" => <span class="pin refill">"{stop.number}"</span>
          "where" => {
            <Coordinates point={stop.point}/>
            if stop.meters_from_end is some(meters) {
              " " <b class="distance warning">"{meters.with_commas()} m from the {@end}"</b>
            }
          }
          "passes" => "{stop.passes}"
          else => "{words.kilograms(stop.kilograms)}"
        }
      }
    </data_table.Table>
    if @is_long {
      <p class="note scroll-note">
        "Scroll the table to see all {stops.all.size.with_commas()} stops."
      </p>
    }
    if not stops.all.is_empty() {
      <p class="total">
        <span>"Total loaded in {stops.all.size.with_noun("stop", "stops")} "</span>
        <b>{words.kilograms(stops.all.sum(stop => stop.kilograms))}</b>
      </p>
    }
    <p class="note">
      "Each load lasts for whole passes. "
      {about_the_end(desk.refill_at, stops.is_any_far)}
      if desk.field.boundary is none {
        "Positions are from the map's south-west corner."
      } else {
        "Positions are latitude and longitude."
      }
    </p>
  </section>
}

// The note only says that the refills are at an end if none of them is far from it.
table about_the_end(end: RefillAt, is_any_far: Bool) -> Text {
  :either_end | _     => ""
  :start_end  | false => "Refills are at the end where pass 1 starts. "
  :far_end    | false => "After stop 1, refills are at the end where pass 1 finishes. "
  :start_end  | true  => "The start end is where pass 1 starts. {about_distances}"
  :far_end    | true  => "The far end is where pass 1 finishes. {about_distances}"
}

const about_distances =
  "A refill that's over {ends.near_meters} m from it, along the passes, gives its distance. "

// On the job sheet, only the end that's chosen shows.
view EndChoice() {
  <div class="refill-at" role="group" aria-labelledby="refill-at-title">
    <span class="note" id="refill-at-title">"Refill at"</span>
    <div class="segmented">
      for end in RefillAt.all {
        <button
          class="small"
          aria-pressed={end == desk.refill_at}
          on.click={desk.change(job => job.refill_at = end)}
        >
          {end.label}
        </button>
      }
    </div>
  </div>
}

// It can only break at its comma.
view Coordinates(point: Point) {
  (first, second) = words.coordinates(desk.field, point)

  <span class="coordinate">"{first},"</span>" "<span class="coordinate">{second}</span>
}
