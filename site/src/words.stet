// What the page says about a move.
import ./corners
import ./moves { Move }
import ./patterns { Mark }
import ./plan { Outlook }
import ./shell { Refusal, Shell, max_panels }

pub fn for_refusal(refusal: Refusal) -> Text {
  match refusal {
    :not_open => "That edge already has its seam."
    :twist => "That stitch would twist the surface, and sew its inside to its outside."
    :sewn_to_itself => "That would sew a panel to itself."
    :folded_flat => "Two panels would fold flat there. A corner needs at least three."
    :overlap(degrees) => "There’s no room: a corner would have {degrees}° too much leather."
    :no_scraps => "The scrap bag is empty. It held {max_panels} panels."
    :falls_apart => "Without that panel, the shell would fall into pieces."
    :last_panel => "That’s the only panel. To begin with another, choose New ball."
  }
}

// What a move that's allowed will do, given the shells before and after it.
pub fn for_move(move: Move, before: Shell, after: Shell) -> Text {
  seams = (Int(after.seams.size) - before.seams.size).with_noun("seam", "seams")
  match move {
    :add(_, scrap) => "Stitch a {scrap.shape.name} on here, with {seams}."
    :pinch(edge) => "Pinch this corner shut with {seams}. It will be {corners.after(before, edge).missing}° short of flat."
    :sew(_, _) => "Sew these edges together, with {seams}."
    :unpick(panel) => "Cut this {before.panels[panel].shape.name} out."
    :dye(panel, dye) => "Dye this {before.panels[panel].shape.name} {dye.name}."
  }
}

// A warning to put after `for_move`, if the move isn't what the pattern has marked.
pub fn for_straying(move: Move, shell: Shell, marks: Map<Size, Mark>) -> Text {
  (edge, made) = match move {
    :add(edge, scrap) => (edge, Mark.panel(scrap.shape))
    :pinch(edge) => (edge, Mark.seam(corners.next_open(shell, edge)))
    :sew(first, second) => (second.edge, Mark.seam(first.edge))
    :unpick(_) | :dye(_, _) => return ""
  }

  marked = marks.get(edge) else return ""
  if marked == made { return "" }
  match marked {
    :panel(shape) => " The pattern has a {shape.name} here."
    :seam(_) => " The pattern sews this edge to another."
  }
}

pub fn for_counts(said: Outlook) -> Text {
  "cut {some_or_none(said.crosses.size)} and add {some_or_none(said.additions)}"
}

fn some_or_none(count: Size) -> Text {
  if count == 0 { "none" } else { "{count}" }
}
