import ../drawing/words
import ../rules/loads { Leg }
import ../state/desk
import ../state/outcome

// Says why no loads are planned, if something is in the way.
pub view PlanTrouble() {
  match outcome.trouble {
    none => {}
    some(:no_passes) => <p class="alert warning" role="alert">
      "No section fits on the crop, so nothing is spread. Paint more crop, or use narrower sections."
    </p>
    some(:hopper_too_small(leg, either_end_works)) => <p class="alert danger" role="alert">
      "{needs_of(leg)} and the hopper holds {words.kilograms(desk.spreader.hopper_kg)}, "
      "so no loads are planned. Try a larger hopper, a narrower width or a direction with shorter passes."
      if either_end_works { " Refilling at Either end would work." }
    </p>
  }
}

fn needs_of(leg: Leg) -> Text {
  (first, last, room) = (leg.first_pass + 1, leg.last_pass + 1, words.kilograms(leg.room_kg))
  if first == last { return "Pass {first} needs {room}" }
  "With {desk.refill_at.label}, passes {first} and {last} share a load. They need {room}"
}
