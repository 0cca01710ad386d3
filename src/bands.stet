// The patterned rings on a plate. A pattern is one tile, bent to the ring and repeated around it.
import markup
import math { pi, tau }
import ./geometry
import ./glazes { Glaze }

// `aspect` is a tile's length along the ring, over the ring's width.
pub table Pattern | aspect: F64 {
  beads           | 1.1
  checks          | 1.0
  chevrons        | 0.9
  diamonds        | 1.2
  leaves          | 0.9
  meander         | 1.15
  petals          | 0.7
  scallops        | 1.3
  teeth           | 0.9
  waves           | 1.5
}

// The radii are in millimeters. A dark band has a pale pattern on the glaze's main color.
pub data Band { pattern: Pattern, inner: F64, outer: F64, is_dark: Bool }

// A place in a tile, from 0 to 1 along the ring and from 0 to 1 outward across it.
type Place = (F64, F64)
type Ink = strong | accent
type Mark = patch(Ink, List<Place>) | line(Ink, List<Place>) | dot(Ink, Place, F64)

fn curve(place: fn(F64) -> Place) -> List<Place> { List.filled_by(25, i => place(F64(i) / 24.0)) }

fn diamond(reach: F64) -> List<Place> {
  [(0.5 - reach, 0.5), (0.5, 0.5 + reach), (0.5 + reach, 0.5), (0.5, 0.5 - reach)]
}

fn square(along: F64, out: F64) -> List<Place> {
  [(along, out), (along + 0.5, out), (along + 0.5, out + 0.5), (along, out + 0.5)]
}

fn arch(width: F64, height: F64) -> List<Place> {
  curve(t => (0.5 + width / 2.0 * (pi * t).cos(), height * (pi * t).sin()))
}

// A pointed oval between two places.
fn leaf(from: Place, to: Place, fullness: F64) -> List<Place> {
  (along, out) = (to.0 - from.0, to.1 - from.1)
  curve(t => {
    reached = 1.0 - (2.0 * t - 1.0).abs()
    aside = fullness * (tau * t).sin()
    (from.0 + along * reached - out * aside, from.1 + out * reached + along * aside)
  })
}

fn tile(pattern: Pattern) -> List<Mark> {
  match pattern {
    :beads => [
      :dot(:strong, (0.5, 0.5), 0.36),
      :dot(:accent, (0.5, 0.5), 0.19),
      :dot(:accent, (0.0, 0.2), 0.09),
      :dot(:accent, (0.0, 0.8), 0.09),
    ]
    :checks => [:patch(:strong, square(0.0, 0.0)), :patch(:accent, square(0.5, 0.5))]
    :chevrons => [
      :patch(:strong, [(0.0, 0.1), (0.3, 0.1), (0.7, 0.5), (0.3, 0.9), (0.0, 0.9), (0.4, 0.5)]),
      :line(:accent, [(0.65, 0.14), (1.03, 0.5), (0.65, 0.86)]),
    ]
    :diamonds => [:patch(:strong, diamond(0.48)), :patch(:accent, diamond(0.24))]
    :leaves => [
      :line(:strong, [(0.0, 0.5), (1.0, 0.5)]),
      :patch(:strong, leaf((0.0, 0.5), (0.85, 0.92), 0.17)),
      :patch(:accent, leaf((0.5, 0.44), (1.35, 0.08), 0.17)),
    ]
    :meander => [
      :line(:strong, [(0.0, 0.16), (0.0, 0.84), (0.76, 0.84), (0.76, 0.39), (0.5, 0.39)]),
      :line(:strong, [(0.5, 0.39), (0.5, 0.61), (0.25, 0.61), (0.25, 0.16), (1.0, 0.16)]),
    ]
    :petals => [
      :patch(:strong, leaf((0.5, 0.05), (0.5, 0.95), 0.42)),
      :patch(:accent, leaf((0.5, 0.25), (0.5, 0.75), 0.3)),
      :dot(:accent, (0.0, 0.84), 0.08),
    ]
    :scallops => [
      :patch(:strong, arch(1.0, 0.82)),
      :patch(:accent, arch(0.58, 0.48)),
      :dot(:accent, (0.0, 0.8), 0.1),
    ]
    :teeth => [
      :patch(:strong, [(0.0, 0.0), (0.5, 0.92), (1.0, 0.0)]),
      :dot(:accent, (0.0, 0.72), 0.14),
    ]
    :waves => [
      :line(:strong, curve(t => (t, 0.5 + 0.3 * (tau * t).sin()))),
      :dot(:accent, (0.25, 0.33), 0.17),
      :dot(:accent, (0.75, 0.67), 0.17),
    ]
  }
}

fn Band.width(self) -> F64 { @outer - @inner }
fn Band.middle(self) -> F64 { (@outer + @inner) / 2.0 }

// A whole number of tiles goes around, so the pattern has no seam.
fn Band.tile_count(self) -> Int {
  (tau * @middle() / (@width() * @pattern.aspect)).round().to_int() else panic("a band has width")
}

fn Band.bend(self, place: Place) -> geometry.Vector {
  geometry.direction(tau * place.0 / F64(@tile_count())) * (@inner + @width() * place.1)
}

// Each straight stretch is drawn in parts, so that it follows the ring.
fn Band.points(self, places: [Place]) -> Text {
  var bent: List<geometry.Vector> = [@bend(places[0])]
  for i in 1..places.size {
    (from, to) = (places[i - 1], places[i])
    parts = if (to.0 - from.0).abs() > 0.2 { 4 } else { 1 }
    for part in 1..=parts {
      t = F64(part) / F64(parts)
      bent.push(@bend((from.0 + (to.0 - from.0) * t, from.1 + (to.1 - from.1) * t)))
    }
  }

  bent.map(point => "{point.x.round_to(2)},{point.y.round_to(2)}").join(" ")
}

fn Band.color(self, ink: Ink, glaze: Glaze) -> Text {
  match ink {
    :strong => if @is_dark { glaze.ground } else { glaze.main }
    :accent => glaze.accent
  }
}

fn Band.draw_mark(self, mark: Mark, glaze: Glaze) -> Html {
  match mark {
    :patch(ink, places) => {
      "<polygon points='{@points(places + places[..1])}' fill='{@color(ink, glaze)}'/>"
    }
    :line(ink, places) => {
      """
        <polyline points='{@points(places)}' fill='none' stroke='{@color(ink, glaze)}'
          stroke-width='{(0.11 * @width()).round_to(2)}'/>
        """
    }
    :dot(ink, place, size) => {
      center = @bend(place)
      """
        <circle cx='{center.x.round_to(2)}' cy='{center.y.round_to(2)}'
          r='{(size * @width()).round_to(2)}' fill='{@color(ink, glaze)}'/>
        """
    }
  }
}

// Draws the band around (0, 0). `id` has to differ for each band on a page.
pub fn Band.draw(self, glaze: Glaze, id: Int) -> Html {
  marks = tile(@pattern).map(mark => @draw_mark(mark, glaze))
  var repeats = List<Html>()
  for i in 1..@tile_count() {
    degrees = (360.0 * F64(i) / F64(@tile_count())).round_to(3)
    repeats.push("<use href='#tile-{id}' transform='rotate({degrees})'/>")
  }

  """
    {ring(@middle(), @width(), if @is_dark { glaze.main } else { glaze.ground })}
    <g id='tile-{id}'>{marks}</g>{repeats}
    {ring(@inner, 0.7, glaze.main)}{ring(@outer, 0.7, glaze.main)}
    """
}

pub fn ring(radius: F64, width: F64, color: Str) -> Html {
  "<circle r='{radius}' fill='none' stroke='{color}' stroke-width='{width}'/>"
}
