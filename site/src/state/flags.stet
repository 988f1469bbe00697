// The patches that are too small to follow, each with a letter that ties its row to the map.
import ../rules/merging
import ../rules/small_patches { SmallPatch }
import ./desk
import ./outcome

pub data Flag { key letter: Text, patch: SmallPatch }

const letters = "ABCDEFGHIJKLMNOPQRSTUVWXYZ"

pub var pointed_letter: Text? = none

pub live patches = small_patches.too_small(outcome.driven, desk.tolerance)

// Only the largest get letters, since more would bury the map. They're all outlined.
pub live lettered = List.filled_by(min(@patches.size, letters.size), index => {
  Flag { letter: "{Char(letters[index])}", patch: @patches[index] }
})

pub fn point_at(letter: Text?) { @pointed_letter = letter }

pub fn merge(patch: SmallPatch) {
  @pointed_letter = none
  desk.change(job => merging.merge(edit job.field, [patch]))
}
