// Draws network files that are too large for the slow model. Each factor has the states 0 and 1.
import random { Rng }

// The chance of state 0 is from `least` to `most`, over `total`.
pub data Chances { least: Int, most: Int, total: Int }

// `draw_causes` is given each factor's position, and returns the positions of its causes.
pub fn draw_file(
  edit rng: Rng,
  count: Size,
  chances: Chances,
  draw_causes: fn(edit Rng, Size) -> List<Size>,
) -> Text {
  Chances { least, most, total } = chances
  var file = ""
  for at in 0..count {
    causes = draw_causes(edit rng, at).map(cause => " f{cause}")
    file += "factor f{at}{if causes.is_empty() { "" } else { " given" }}{causes.join("")}: 0 1\n"
    for row in 0..(1 << causes.size) {
      label = List.filled_by(causes.size, place => "{(row >> place) & 1}").join(" ")
      share = least + rng.below(most - least + 1)
      file += "  {label}: {share}/{total} {total - share}/{total}\n"
    }
  }

  file + "ask f{rng.below(count)}"
}

// Returns from `fewest` to `most` of the candidates, or all of them if there are too few.
pub fn draw_some(
  edit rng: Rng,
  take candidates: List<Size>,
  fewest: Size,
  most: Size,
) -> List<Size> {
  rng.shuffle(edit candidates)
  candidates.truncate(fewest + rng.below(most - fewest + 1))
  candidates
}
