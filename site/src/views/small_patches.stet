import ../drawing/shapes
import ../drawing/words
import ../rules/merging
import ../state/desk
import ../state/flags { Flag }
import ./map { Marker }

pub view SmallPatches() {
  found = flags.patches

  <section class="panel" id="patches" aria-labelledby="patches-title" tabindex="-1">
    <header>
      <h2 id="patches-title">"Too small to follow"</h2>
      if found.any(patch => merging.rate_for(desk.field, patch) is not none) {
        <button class="small" on.click={flags.ask_to_merge_all()}>"Merge all"</button>
      }
    </header>
    if found.is_empty() {
      <p class="empty">
        "No patch is too small. In each one, at least half of any ground under open sections gets its rate."
      </p>
    } else {
      area = words.hectares(desk.field.hectares(found.sum(patch => patch.places.size)))
      <p class="note">
        "{found.size.with_noun("patch", "patches")}, {area} in all, where less than half of the ground under open sections gets its rate."
        if found.size > flags.lettered.size { " These are the {flags.lettered.size} largest." }
      </p>
      <ul class="patch-list">
        for flag in flags.lettered { <PatchRow flag={flag}/> }
      </ul>
    }
  </section>
}

view PatchRow(flag: Flag) {
  patch = flag.patch

  <li
    on.pointerenter={flags.point_at(flag.letter)}
    on.pointerleave={flags.point_at(none)}
    on.focusin={flags.point_at(flag.letter)}
    on.focusout={flags.point_at(none)}
  >
    <span class="pin flag">{flag.letter}</span>
    <div>
      <b>"{patch.rate} kg/ha on {words.hectares(desk.field.hectares(patch.places.size))}"</b>
      <small>
        "{patch.cause.label} · {patch.percent_on_target.floor().to_fixed(0)}% on target"
      </small>
    </div>
    if merging.rate_for(desk.field, patch) is some(rate) {
      // The next patch takes this one's place, so a double click mustn't merge that too.
      <button
        class="ghost small"
        aria-label="Merge {flag.letter} into {rate}"
        on.click={if event.click_count <= 1 { flags.merge(patch) }}
      >
        "Merge into {rate}"
      </button>
    } else if merging.is_too_large(desk.field, patch) {
      <small class="too-large">"Too large to merge"</small>
    }
  </li>
}

pub view PatchOutlines() {
  live outlines = flags.patches.map(patch => shapes.outline(desk.field, patch.places)).join("")

  <path class="flag-outline" d={@outlines}/>
  for flag in flags.lettered {
    (anchor, size) = (flag.patch.anchor(), F64(desk.field.cell_meters))
    if flags.pointed_letter == flag.letter {
      <path class="flag-outline pointed" d={shapes.outline(desk.field, flag.patch.places)}/>
    }

    // The letter stands just beside its cell, so that it doesn't hide a tiny patch.
    <Marker
      field={desk.field}
      x={F64(anchor.column + 1) * size}
      y={F64(anchor.row + 1) * size}
      class="flag"
    >
      <rect width="12" height="12" rx="3"/>
      <text x="6" y="6">{flag.letter}</text>
    </Marker>
  }
}
