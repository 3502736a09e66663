// Files that earlier versions of the page wrote, which all have to go on opening.

// The first version wrote this. Its choice leaves two terms that agree only by luck.
pub const early_file: Str = embed "early.json"

// This could be signed at the time, with no word on owning the car or on guests driving.
pub const silent_file: Str = embed "silent.json"

// These are from before the neighbors could add situations of their own.
pub const ready_file: Str = embed "ready-form.json"
pub const ready_text: Str = embed "ready-form.txt"

// These are from before a line could be corrected. There's a line of each kind, and a gap. Since
// then, the text has only gained a capital where a name begins a row or a sentence.
pub const named_file: Str = embed "named-lines.json"
pub const named_text: Str = embed "named-lines.txt"

// These were ready to sign while the page took "the deductible" for a new name. The second has "the
// permit" beside "permit", added terms for the premium and for a breakdown, and a tow after the
// wrong fuel.
pub const deductible_file: Str = embed "our-deductible.json"
pub const overlaps_file: Str = embed "overlaps.json"

// This has a version of the crash, in which Dev had the car.
pub const kept_file: Str = embed "kept-version.json"
