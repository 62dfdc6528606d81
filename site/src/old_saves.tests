// Gardens that earlier versions of the page saved, which have to go on opening.

// A first visit's garden, from before there were recipes or family trees.
pub const save_before_recipes: Str = embed "golden/first_visit.json"

// Bud 6, speed 5, after five weeks of full sun. It's from before there were recipes, and before
// potting-day care got any credit.
pub const save_before_potting_credit: Str = embed "golden/sunny_seedling.json"

// A first visit's garden with Juniper's leaf 205 rooted, from before there was pinching.
pub const save_before_pinching: Str = embed "golden/one_leaf_rooted.json"

// A first visit's garden with Juniper's leaf 210 and Ladder's leaf 124 pinched off, from before
// there were stubs or a copy on disk.
pub const save_before_stubs: Str = embed "golden/two_leaves_pinched.json"
