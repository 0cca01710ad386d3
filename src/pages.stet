// Draws the pages to print, as SVG at actual size. Lengths are in millimeters.
import codec
import markup
import random { Rng }
import sha256 { Sha256 }
import ./finds
import ./geometry { Edge, Vector }
import ./labels { Label, Recipe }
import ./packing { Placement, Room }
import ./paintings { Painting }
import ./papers { Paper }
import ./plates
import ./puzzles { Piece, Puzzle }
import ./scissors

// All of a puzzle's pages on one paper, in the order that they're listed, and the footer that each
// of them has.
pub data Printout { pages: List<Page>, footer: Text }

// `name` is a file's name.
pub data Page { name: Text, svg: Text }

// What all of a puzzle's pages are drawn from.
type Edition { puzzle: Puzzle, paintings: List<Painting>, paper: Paper, footer: Text }

// The shards are turned and packed by a copy of `start`.
pub fn draw(start: Rng, puzzle: Puzzle, painted: [Painting], recipe: Recipe) -> Printout {
  var rng = copy start
  edition = Edition(puzzle, copy painted, recipe)
  Printout {
    pages: edition.sheets(edit rng) + edition.finds() + [edition.mat()] + edition.key(),
    footer: edition.footer,
  }
}

fn Edition.new(take puzzle: Puzzle, take paintings: List<Painting>, recipe: Recipe) -> Edition {
  footer = labels.footer(recipe, code_of(puzzle, paintings))
  Edition { puzzle, paintings, paper: recipe.paper, footer }
}

// Six hex digits that tell one puzzle from another. They come from the plates, shards and finds as
// they're drawn, and not from the choices behind them, which a later version may draw differently.
fn code_of(puzzle: Puzzle, painted: [Painting]) -> Text {
  var hash = Sha256.new()
  for plate, painting in painted { hash.add(painting.draw(plate).xml()) }

  // The withheld shard is the one that comes last.
  for piece in puzzle.printed + [puzzle.withheld] {
    hash.add("\n{puzzle.number(piece)} {piece.plate} {points(puzzle.outline(piece))}")
  }

  for at, find in puzzle.finds { hash.add("\n{finds.letter(at)} {points(find.outline())}") }

  codec.hex(hash.digest()[..3]).upper_ascii()
}

const margin = 10.0
const header_height = 14.0
const footer_height = 5.0
const ink: Str = "#1c1c1c"
const red: Str = "#e00000"

fn whole_mm(mm: F64) -> Int { mm.floor().to_int() else panic("paper has a size") }

fn room_on(paper: Paper) -> Room {
  Room {
    width: whole_mm(paper.width - 2.0 * margin),
    height: whole_mm(paper.height - 2.0 * margin - header_height - footer_height),
  }
}

// The footer's font size, which is smaller if the seed and options would take it into the margin.
// In a wide font such as DejaVu Sans, its characters average up to 0.52 of that size.
fn footer_size(paper: Paper, footer: Str) -> F64 {
  min(2.6, (paper.width - 2.0 * margin) / (0.53 * F64(footer.char_count()))).round_to(2)
}

// The sheets to cut up, which hold every shard but the withheld one.
fn Edition.sheets(self, edit rng: Rng) -> List<Page> {
  outlines = @puzzle.printed.map(piece => copy @puzzle.outline(piece))
  placements = packing.pack(edit rng, outlines, room_on(@paper))
  count = (placements.map(placement => placement.sheet).max() else panic("shards are printed")) + 1

  List.filled_by(count, sheet => {
    var shards = List<Html>(), shown = List<Size>()
    for at, piece in @puzzle.printed {
      if placements[at].sheet != sheet { continue }
      number = @puzzle.number(piece)
      shards.push(loose_shard(number, "{number}", piece.plate, outlines[at], placements[at]))
      shown.push_unique(piece.plate)
    }

    @page(
      labels.for_sheet(sheet + 1, count),
      "Cut out each shard along its black line.",
      @cutouts(shown, shards),
    )
  })
}

// One page for each plate, if there are finds. These differ in nothing but the plate.
fn Edition.finds(self) -> List<Page> {
  if @puzzle.finds.is_empty() { return [] }

  List.filled_by(@puzzle.plates.size, plate => {
    var shards = List<Html>()
    for at, find in @puzzle.finds {
      shards.push(loose_shard(at, finds.letter(at), plate, find.outline(), find.placement))
    }

    @page(
      labels.for_finds(plate + 1, @puzzle.plates.size, @paintings[plate].name()),
      "Cut out each find along its black line, and try it in the gap.",
      @cutouts([plate], shards),
    )
  })
}

// Puts loose shards in a page's room. `shown` lists the plates that they come from.
fn Edition.cutouts(self, shown: [Size], shards: List<Html>) -> Html {
  wholes = shown.map(plate => @whole_plate(plate))
  """
    <defs>{wholes}</defs>
    <g transform='translate({margin} {margin + header_height})'>{shards}</g>
    """
}

fn Edition.whole_plate(self, plate: Size) -> Html {
  "<g id='plate-{plate}'>{@paintings[plate].draw(plate)}</g>"
}

// The number or letter is upright on the page, so it doesn't show which way up the shard goes.
// `id` has to differ for each shard on a page.
fn loose_shard(id: Int, label: Str, plate: Size, outline: [Edge], placement: Placement) -> Html {
  center = placement.center

  """
    <g class='shard'>
    <g transform='translate({center.x.round_to(2)} {center.y.round_to(2)}) rotate({placement.degrees})'>
    <clipPath id='shard-{id}'><polygon points='{points(outline)}'/></clipPath>
    <g clip-path='url(#shard-{id})'><use href='#plate-{plate}'/></g>
    <polygon points='{points(outline)}' fill='none' stroke='{ink}' stroke-width='0.4'/>
    </g>
    {tag(label, placement.apply(scissors.roomiest_spot(outline).center), ink, "white", 1.0)}
    </g>
    """
}

// One page for each plate, which shows it assembled.
fn Edition.key(self) -> List<Page> {
  withheld = @puzzle.withheld
  var answer =
    "The {@paintings[withheld.plate].name()} plate is missing shard {@puzzle.number(withheld)}"
  if @puzzle.right_find() is some(at) { answer += ", which is find {finds.letter(at)}" }

  List.filled_by(@puzzle.plates.size, plate => {
    body: Html = """
      <defs>{@whole_plate(plate)}</defs>
      <g transform='translate({@paper.width / 2.0} {@paper.height / 2.0})'>{@assembled(plate)}</g>
      """
    @page(
      labels.for_key(plate + 1, @puzzle.plates.size, @paintings[plate].name()),
      if plate == withheld.plate { "{answer}, outlined in red." } else { "Complete. {answer}." },
      body,
    )
  })
}

fn Edition.assembled(self, plate: Size) -> Html {
  var halos = List<Html>(), lines = List<Html>(), gap = List<Html>(), tags = List<Html>()
  for shard, outline in @puzzle.plates[plate].shards {
    piece = Piece { plate, shard }
    is_withheld = piece == @puzzle.withheld
    shape: Html = "<polygon points='{points(outline)}'/>"
    halos.push(shape)
    if is_withheld { gap.push(shape) } else { lines.push(shape) }
    spot = scissors.roomiest_spot(outline).center
    number = "{@puzzle.number(piece)}"
    tags.push(tag(number, spot, "white", if is_withheld { red } else { ink }, 1.4))
  }

  // White beside each crack keeps it clear of the busy decoration.
  """
    <use href='#plate-{plate}'/>
    <g fill='none' stroke='white' stroke-width='2'>{halos}</g>
    <g class='printed' fill='none' stroke='{ink}' stroke-width='0.7'>{lines}</g>
    <g class='withheld' fill='white' fill-opacity='0.75' stroke='{red}' stroke-width='1.3'>{gap}</g>
    {tags}
    """
}

// The instructions, and a ring to rebuild a plate in.
fn Edition.mat(self) -> Page {
  has_finds = not @puzzle.finds.is_empty()
  steps = [
    "1. Sort the shards by their colors and patterns. They come from {@puzzle.plates.size} plates.",
    "2. Rebuild each plate in the ring. It helps to start with the rim.",
    if has_finds {
      "3. Ask for the finds of the plate with the gap, and try them in it."
    } else {
      "3. One plate has a gap. Trace around it, and draw the missing shard."
    },
  ]
  var lines = List<Html>()
  for at, step in steps {
    lines.push("<text x='{margin}' y='{33 + 7 * at}'>{step}</text>")
  }

  if has_finds {
    lines.push("""
      <text x='{margin}' y='{@paper.height - 18.0}'>The find that fits has the letter</text>
      <path d='M95 {@paper.height - 17.0}h20' stroke='{ink}' stroke-width='0.3'/>
      """)
  }

  body: Html = """
    <g font-size='4.5'>
    {lines}
    <text x='{margin}' y='{@paper.height - 26.0}'>The incomplete plate is the one with</text>
    </g>
    <path d='M95 {@paper.height - 25.0}h95' stroke='{ink}' stroke-width='0.3'/>
    <circle cx='{@paper.width / 2.0}' cy='{@paper.height / 2.0 + 8.0}' r='{plates.radius}'
      fill='none' stroke='#888' stroke-width='0.5' stroke-dasharray='3 2'/>
    """
  @page(labels.for_mat(), "Be a pottery restorer. Which plate is incomplete?", body)
}

fn points(outline: [Edge]) -> Text {
  outline.map(edge => "{edge.from.mm().x},{edge.from.mm().y}").join(" ")
}

// The line under the number tells 6 from 9 once the shard is cut out.
fn tag(label: Str, place: Vector, color: Str, ground: Str, scale: F64) -> Html {
  """
    <g class='tag' transform='translate({place.x.round_to(2)} {place.y.round_to(2)}) scale({scale})'>
    <circle r='3.3' fill='{ground}' stroke='{color}' stroke-width='0.25'/>
    <text y='0.9' font-size='3' text-anchor='middle' fill='{color}'>{label}</text>
    <path d='M-1.3 1.7H1.3' stroke='{color}' stroke-width='0.25'/>
    </g>
    """
}

fn Edition.page(self, label: Label, subtitle: Str, body: Html) -> Page {
  (width, height) = (@paper.width, @paper.height)
  font_size = footer_size(@paper, @footer)
  svg: Html = """
    <svg xmlns='http://www.w3.org/2000/svg' width='{width}mm' height='{height}mm'
      viewBox='0 0 {width} {height}' font-family='sans-serif' stroke-linejoin='round'>
    <title>{label.heading}</title>
    {@paper.print_style()}
    <rect width='{width}' height='{height}' fill='white'/>
    <text x='{margin}' y='{margin + 5.0}' font-size='6' font-weight='bold'>{label.heading}</text>
    <text x='{margin}' y='{margin + 11.0}' font-size='4'>{subtitle}</text>
    {body}
    <text x='{margin}' y='{height - margin}' font-size='{font_size}' fill='#666'>{@footer}</text>
    </svg>
    """
  Page { name: label.name, svg: svg.xml() + "\n" }
}
