// How much work a search has done. That stands in for the time it has taken, since a clock would
// give a slower device a different plan. The unit is roughly one look at one edge.

// Finding a patch's openings, closed corners and seams goes over its shell about this many times.
const passes_in_a_survey = 4

// A pinch, and a panel of each shape.
const choices_at_a_corner = 5

// What it takes to try a choice, besides copying the rim.
const overhead_of_a_choice = 20

pub type Effort { pub readonly spent: Int = 0 }

pub fn Effort.new() -> Effort { Effort {} }

// Finding the openings that some of a shell's panels leave.
pub fn Effort.add_survey(edit self, edges: Size) { @spent += passes_in_a_survey * edges }

// Trying every choice at one corner of a rim.
pub fn Effort.add_step(edit self, rim_edges: Size) {
  @spent += choices_at_a_corner * (overhead_of_a_choice + rim_edges)
}

// Cutting a ball by the real rules. Each cut sews the rest again, which is a seam for every two
// edges, and each seam goes over all the edges.
pub fn Effort.add_cuts(edit self, cuts: Size, edges: Size) { @spent += cuts * edges * edges / 2 }
