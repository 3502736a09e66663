// What's been typed and not yet saved, for a new story and for each that's being changed. It's no
// part of the form, so it isn't shared.
import storage
import ./rules/correction { Correction }
import ./rules/custom { CustomStory }
import ./rules/sketch { Sketch }

live store = storage.slot("unfinished-stories", List<Sketch>(), area: :unsent)

pub live unfinished = @store.value

pub fn discard(original: CustomStory?) {
  @store.change(all => all.retain(other => other.original?.number != original?.number))
}

pub fn hold(take sketch: Sketch) {
  @store.change(all => {
    all.retain(other => other.original?.number != sketch.original?.number)
    all.push(copy sketch)
  })
}

// Saving one of these would otherwise bring the old name back, as a second line with no term.
pub fn follow(correction: Correction) {
  @store.change(all => {
    for edit sketch in all { sketch.follow(correction) }
  })
}
