// What the children make of a ball's roundness.

pub const most_stars = 5

pub table stars(roundness: Int) -> Int {
  96..=100 => 5
  90..=95  => 4
  78..=89  => 3
  60..=77  => 2
  else     => 1
}

// A rounder ball never gets fewer stars.
claim every roundness in 0..100 { 1 <= stars(roundness) <= stars(roundness + 1) <= most_stars }

pub table title(stars: Int) -> Str {
  5    => "Fit for a cup final"
  4    => "A proper street ball"
  3    => "A bit knobbly"
  2    => "A handsome potato"
  else => "More of a handbag"
}
