// Whether new gears are worth cutting, for a reel that already has some.
import ./gaps { Percent }
import ./ranking { Choice }
import ./search { Search }

// New gears aren't worth it for this much more evenness, or less.
const margin: Percent = 2.0

// To keep gears is to recommend them, so however even they are, they have to be accepted and in
// range.
pub fn should_keep(search: Search, present: Choice, best: Choice) -> Bool {
  present.clash is none
    and search.is_in_range(present.train)
    and best.evenness - present.evenness <= margin
}
