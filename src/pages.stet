// Draws the pages to print, as SVG at actual size. Lengths are in millimeters.
import markup
import random { Rng }
import ./geometry { Edge, Vector }
import ./packing { Placement, Room }
import ./paintings { Painting }
import ./puzzles { Piece, Puzzle }
import ./scissors

pub table Paper | width: F64 | height: F64 {
  a4            | 210.0      | 297.0
  letter        | 215.9      | 279.4
}

// What all of a puzzle's pages are drawn from. The footer goes at the bottom of each.
pub data Edition { puzzle: Puzzle, paintings: List<Painting>, paper: Paper, footer: Text }

// `name` is a file's name.
pub data Page { name: Text, svg: Text }

const margin = 10.0
const header_height = 14.0
const footer_height = 5.0
const ink: Str = "#1c1c1c"

fn whole_mm(mm: F64) -> Int { mm.floor().to_int() else panic("paper has a size") }

fn Paper.room(self) -> Room {
  Room {
    width: whole_mm(@width - 2.0 * margin),
    height: whole_mm(@height - 2.0 * margin - header_height - footer_height),
  }
}

// The sheets to cut up, which hold every shard but the withheld one.
pub fn Edition.sheets(self, edit rng: Rng) -> List<Page> {
  outlines = @puzzle.printed.map(piece => copy @puzzle.outline(piece))
  placements = packing.pack(edit rng, outlines, @paper.room())
  count = (placements.map(placement => placement.sheet).max() else panic("shards are printed")) + 1

  List.filled_by(count, sheet => {
    var shards = List<Html>(), shown = List<Size>()
    for at, piece in @puzzle.printed {
      if placements[at].sheet != sheet { continue }
      shards.push(@loose_shard(piece, placements[at]))
      shown.push_unique(piece.plate)
    }

    wholes = shown.map(plate => @whole_plate(plate))
    body: Html = """
      <defs>{wholes}</defs>
      <g transform='translate({margin} {margin + header_height})'>{shards}</g>
      """
    @page(
      "sheet-{sheet + 1}.svg",
      "Shards: sheet {sheet + 1} of {count}",
      "Cut out each shard along its black line.",
      body,
    )
  })
}

fn Edition.whole_plate(self, plate: Size) -> Html {
  "<g id='plate-{plate}'>{@paintings[plate].draw(plate)}</g>"
}

// The number is upright on the sheet, so it doesn't show which way up the shard goes.
fn Edition.loose_shard(self, piece: Piece, placement: Placement) -> Html {
  number = @puzzle.number(piece)
  outline = @puzzle.outline(piece)
  center = placement.center

  """
    <g class='shard'>
    <g transform='translate({center.x.round_to(2)} {center.y.round_to(2)}) rotate({placement.degrees})'>
    <clipPath id='shard-{number}'><polygon points='{points(outline)}'/></clipPath>
    <g clip-path='url(#shard-{number})'><use href='#plate-{piece.plate}'/></g>
    <polygon points='{points(outline)}' fill='none' stroke='{ink}' stroke-width='0.4'/>
    </g>
    {tag(number, placement.apply(scissors.roomiest_spot(outline).center), ink)}
    </g>
    """
}

fn points(outline: [Edge]) -> Text {
  outline.map(edge => "{edge.from.mm().x},{edge.from.mm().y}").join(" ")
}

// The line under the number tells 6 from 9 once the shard is cut out.
fn tag(number: Int, place: Vector, color: Str) -> Html {
  """
    <g class='tag' transform='translate({place.x.round_to(2)} {place.y.round_to(2)})'>
    <circle r='3.3' fill='white' stroke='{color}' stroke-width='0.25'/>
    <text y='0.9' font-size='3' text-anchor='middle' fill='{color}'>{number}</text>
    <path d='M-1.3 1.7H1.3' stroke='{color}' stroke-width='0.25'/>
    </g>
    """
}

fn Edition.page(self, name: Str, title: Str, subtitle: Str, body: Html) -> Page {
  (width, height) = (@paper.width, @paper.height)
  svg: Html = """
    <svg xmlns='http://www.w3.org/2000/svg' width='{width}mm' height='{height}mm'
      viewBox='0 0 {width} {height}' font-family='sans-serif' stroke-linejoin='round'>
    <title>{title}</title>
    <rect width='{width}' height='{height}' fill='white'/>
    <text x='{margin}' y='{margin + 5.0}' font-size='6' font-weight='bold'>{title}</text>
    <text x='{margin}' y='{margin + 11.0}' font-size='4'>{subtitle}</text>
    {body}
    <text x='{margin}' y='{height - margin}' font-size='2.6' fill='#666'>{@footer}</text>
    </svg>
    """
  Page { name, svg: svg.xml() + "\n" }
}
