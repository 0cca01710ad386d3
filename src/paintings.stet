// Chooses and draws each plate's decoration. Radii are in millimeters.
import markup
import random { Rng }
import ./bands { Band, Pattern, ring }
import ./glazes { Glaze }
import ./pictures { Picture }
import ./plates
import ./puzzles { PlateCount }

// The bands are listed from the rim inward.
pub data Painting { glaze: Glaze, picture: Picture, bands: List<Band> }

// No two plates have the same picture, or the same pattern in the same band, so their shards can be
// sorted even if they share a glaze.
pub fn choose(edit rng: Rng, count: PlateCount, one_glaze: Bool) -> List<Painting> {
  claim result.size == count
  claim every i, painting in result {
    every j in 0..i { painting.picture != result[j].picture }
  }

  glazes_in_turn = rng.sample(Glaze.all, count)
  pictures_in_turn = rng.sample(Picture.all, count)
  patterns = rng.sample(Pattern.all, Pattern.all.size)

  List.filled_by(count, at => {
    dark = rng.below(3)
    rim = F64(rng.between(65, 68))
    well = F64(rng.between(48, 50))
    edges = [(rim, 81.0), (well + 3.0, rim - 3.0), (well - 9.0, well)]
    Painting {
      glaze: glazes_in_turn[if one_glaze { 0 } else { at }],
      picture: pictures_in_turn[at],
      bands: List.filled_by(edges.size, band => Band {
        pattern: patterns[(at + 3 * band) % patterns.size],
        inner: edges[band].0,
        outer: edges[band].1,
        is_dark: band == dark,
      }),
    }
  })
}

// As in "blue fish".
pub fn Painting.name(self) -> Text { "{@glaze.name} {@picture.name}" }

// Draws a whole plate around (0, 0). `id` has to differ for each plate on a page.
pub fn Painting.draw(self, id: Int) -> Html {
  var rings = List<Html>()
  for at, band in @bands { rings.push(band.draw(@glaze, id * @bands.size + at)) }
  scale = ((@bands[@bands.size - 1].inner - 2.0) / pictures.radius).round_to(3)

  """
    <g stroke-linecap='round' stroke-linejoin='round'>
    <circle r='{plates.radius}' fill='{@glaze.wash}'/>
    {ring(plates.radius - 1.0, 2.0, @glaze.accent)}
    {rings}
    <g transform='scale({scale})'>{@picture.draw(@glaze)}</g>
    </g>
    """
}
