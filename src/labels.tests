import random
import ./pages
import ./paintings
import ./puzzles

test is_page_name {
  "mat.svg"          => true
  "sheet-12.svg"     => true
  "key-1.svg"        => true
  "finds-3.svg"      => true
  "finds.svg"        => false
  "key-.svg"         => false
  "key-old.svg"      => false
  "sheet-1.svg.bak"  => false
  "sheet-1-mine.svg" => false
  "mat-1.svg"        => false
  "poster-1.svg"     => false
}

test is_sheet_name {
  "sheet-01.svg" => true
  "sheet.svg"    => false
  "key-1.svg"    => false
}

test page_headed {
  "Sort the Broken Plates"                        => "mat.svg"
  "Shards: sheet 10 of 12"                        => "sheet-10.svg"
  "Finds 2 of 8: the blue fish plate"             => "finds-2.svg"
  "\n  Key 1 of 3:  the purple\nflower plate\n"   => "key-1.svg"
  "Sort the Broken Plates · Print at actual size" => none
  "Shards: sheet 1"                               => none
  "Shards: sheet one of 3"                        => none
  "Key 1 of three: the purple flower plate"       => none
  "Key 1 of 3"                                    => none
  "See Key 1 of 3: the purple flower plate"       => none
}

fn true_name_of(name: Str, inside: Str) -> Text? { true_name(name, "<svg>{inside}</svg>") }

test "a heading is found however an editor has wrapped it" {
  inside = each(
    "<title id='t'>Shards: sheet 3 of 3</title>",
    "<text x='1'\n>\n  Shards: sheet 3 of 3\n</text >",
    "<ns0:text>Shards: sheet 3 of 3</ns0:text>",
    "<text><tspan>Shards:</tspan> sheet <tspan>3</tspan> of 3</text>",
    "<text><tspan>Shards: sheet 3 of 3</tspan><tspan y='9'>Tessons</tspan></text>",
    "<text><tspan/>Shards: <!-- was 2 -->sheet 3 of 3</text>",
    "<text><![CDATA[Shards: sheet 3 of 3]]></text>",
    "<text>Cut & paste</g><text>Shards: sheet 3 of 3</text>",
  )
  expect true_name_of("sheet-2.svg", inside) == "sheet-3.svg"
  expect true_name_of("sheet-3.svg", inside) is none
}

test "words that are neither on the page nor in its title aren't a heading" {
  hidden = each(
    "<!-- <text>Shards: sheet 2 of 3</text> -->",
    "<desc>Shards: sheet 2 of 3</desc>",
    "<g id='Shards: sheet 2 of 3'/>",
  )
  expect true_name_of("mat.svg", hidden) is none
  expect true_name_of("sheet-2.svg", "{hidden}<text>Shards: sheet 3 of 3</text>") == "sheet-3.svg"
}

test "one heading that fits a file's name is enough" {
  inside = "<title>Shards: sheet 3 of 3</title><text>Shards: sheet 2 of 3</text>"
  expect true_name_of(each("sheet-2.svg", "sheet-3.svg"), inside) is none
  expect true_name_of("sheet-1.svg", inside) == "sheet-3.svg"
}

// Eight plates have every glaze and every picture.
test "every page that's drawn is known by its heading, under any name" {
  var rng = random.new(1)
  (puzzle, painted) = (puzzles.make(edit rng, 8, 3, 2), paintings.choose(edit rng, 8, false))
  all = pages.draw(rng, puzzle, painted, pages.recipe_for(:a4)).pages
  for at, page in all {
    expect true_name(page.name, page.svg) is none
    expect true_name(all[(at + 1) % all.size].name, page.svg) == page.name
  }
}

test "the footer of any options is read back as it was written" (recipe: Recipe) {
  written = footer(recipe, "3FA9C2")
  expect footers("<text>{written}</text>") == [written]
}

test "the opening words are only a footer if they go on with all of the options" {
  (rest, is_footer) = each(
    (" · Made with --seed 7 --plates 3 --shards 9 --paper a4", true),
    (" · Made with --seed -7 --plates 8 --shards 16 --one-glaze --paper letter", true),
    (" · Made with --seed 7 --plates 3 --shards 9 --finds 2 --paper a4 · Puzzle 3FA9C2", true),
    ("", false),
    (" · Made with love", false),
    (" · Made with --seed 7", false),
    (" · Made with --seed N --plates N --shards N --paper a4", false),
    (" · Made with --seed 7 --plates 3 --shards 9 --finds  --paper a4", false),
    (" · Made with --seed 7 --plates 3 --shards 9 --paper card", false),
    ("</text><text> · Made with --seed 7 --plates 3 --shards 9 --paper a4", false),
  )
  expected: List<Text> = if is_footer { ["{signature}{rest}"] } else { [] }
  expect footers("<!-- {signature} --><text>{signature}{rest}</text>") == expected
  expect footers("{signature}{rest}") == expected
}

// Writes each character as itself or by its number, by lot.
fn respelled(edit rng: random.Rng, words: Str) -> Text {
  var written = ""
  for char in words.chars {
    written += match rng.below(5) {
      0 => "&#{Int(char)};"
      1 => "&#{Int(char).zero_pad(5)};"
      2 => "&#x{Int(char).hex(1)};"
      3 => "&#x{Int(char).hex(4).upper_ascii()};"
      else => "{char}"
    }
  }

  written
}

test "a footer and a heading read the same whichever characters are written by number" (seed: u32) {
  var rng = random.new(seed)
  line = "{signature} · Made with --seed -7 --plates 3 --shards 9 --paper a4 · Puzzle 3FA9C2"
  element = each("title", "text")
  svg = "<svg><{element}>{respelled(edit rng, "Key 1 of 3: the red sun plate")}</{element}>"
    + "<text>{respelled(edit rng, line)}</text></svg>"
  expect footers(svg) == [line]
  expect true_name("key-1.svg", svg) is none and true_name("key-2.svg", svg) == "key-1.svg"
}

test "a number that's shown as it's written, or is no character's, isn't a footer's dot" {
  line = "{signature} · Made with --seed 7 --plates 3 --shards 9 --paper a4"
  dot = each("&amp;#183;", "&#38;#183;", "&#184;", "&#x183;", "&#;", "&#18446744073709551799;")
  expect not has_footer(line.replace("·", dot))
}
