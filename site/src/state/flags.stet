// The patches that are too small to follow, each with a letter that ties its row to the map,
// and the two ways to merge them.
import widgets/dialog
import widgets/toasts
import ../drawing/words
import ../rules/merging
import ../rules/small_patches { SmallPatch }
import ./desk
import ./outcome

pub data Flag { key letter: Text, patch: SmallPatch }

const letters = "ABCDEFGHIJKLMNOPQRSTUVWXYZ"

pub var pointed_letter: Text? = none

pub live patches = small_patches.too_small(outcome.driven, desk.tolerance)

// Only the largest get letters, since more would bury the map. They're all outlined.
pub live lettered = List.filled_by(min(@patches.size, letters.size), index => {
  Flag { letter: "{Char(letters[index])}", patch: @patches[index] }
})

pub fn point_at(letter: Text?) { @pointed_letter = letter }

pub fn merge(patch: SmallPatch) {
  @pointed_letter = none
  desk.change(job => merging.merge(edit job.field, [patch]))
}

pub action ask_to_merge_all() {
  skip if running

  before = desk.field
  var after = copy before
  merging.merge(edit after, @patches)
  is_sure = await dialog.confirm(
    "Merge all the patches that can be merged?",
    detail: "This changes the rate on {words.hectares(before.hectares_changed(after))}. "
      + "The painted total goes from {words.kilograms(before.painted_kilograms())} "
      + "to {words.kilograms(after.painted_kilograms())}.",
    accept: "Merge",
  )
  if not is_sure { return }

  // Another tab can change the field while the question is open.
  if desk.field == before {
    desk.change(job => job.field = after)
  } else {
    toasts.show("The field has changed since you were asked, so nothing was merged.")
  }
}
