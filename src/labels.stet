// What a page says that it is: its file's name, its heading and its footer. Each is written here,
// beside the code that reads it from a file that may have been edited or saved again. If one is
// reworded, its reader has to know both wordings, for the sake of pages that were saved earlier.
import html
import scan
import ./finds { FindCount }
import ./papers { Paper }
import ./puzzles { PlateCount, ShardCount }

// Names

// A puzzle has one mat, and numbered pages of each other kind.
type Kind = sheet | finds | mat | key

fn Kind.file_name(self, number: Str) -> Text {
  if self is :mat { "mat.svg" } else { "{@name}-{number}.svg" }
}

// The kind of page that has this name, in a puzzle of any size.
fn kind_named(name: Str) -> Kind? {
  (word, number) = (try name.strip_suffix(".svg")).cut('-')
  kind = try Kind.from_name(word)
  fits = if kind is :mat { number is none } else { number is some(digits) and is_number(digits) }
  if fits { kind } else { none }
}

pub fn is_page_name(name: Str) -> Bool { kind_named(name) is not none }
pub fn is_sheet_name(name: Str) -> Bool { kind_named(name) == :sheet }

fn is_number(word: Str) -> Bool { word.parse_digits(10) is not none }

// Headings

// A page's heading, and the name that goes with it.
pub data Label { name: Text, heading: Text }

fn Kind.label(self, number: Int, take heading: Text) -> Label {
  Label { name: @file_name("{number}"), heading }
}

pub fn for_sheet(number: Int, count: Int) -> Label {
  Kind.sheet.label(number, "Shards: sheet {number} of {count}")
}

pub fn for_finds(number: Int, count: Int, plate_name: Str) -> Label {
  Kind.finds.label(number, "Finds {number} of {count}: the {plate_name} plate")
}

pub fn for_mat() -> Label { Kind.mat.label(1, "Sort the Broken Plates") }

pub fn for_key(number: Int, count: Int, plate_name: Str) -> Label {
  Kind.key.label(number, "Key {number} of {count}: the {plate_name} plate")
}

// The name that a misnamed page should have. It's none if the file has a heading that fits its own
// name, or has no known heading.
pub fn true_name(name: Str, contents: [u8]) -> Text? {
  headed = lines_of(contents.utf8_lossy()).filter_map(line => page_headed(line))
  if headed.has(name) { return none }
  copy try headed.first()
}

// The name of the page that has this whole line as its heading, in a puzzle of any size.
fn page_headed(line: Str) -> Text? {
  (kind, number, count): (Kind, Str, Str) = match line.words().list() {
    ["Sort", "the", "Broken", "Plates"] => return for_mat().name
    ["Shards:", "sheet", at, "of", total] => (:sheet, at, total)
    ["Finds", at, "of", total, "the", _, _, "plate"] => (:finds, at, try total.strip_suffix(":"))
    ["Key", at, "of", total, "the", _, _, "plate"] => (:key, at, try total.strip_suffix(":"))
    else => return none
  }

  if is_number(number) and is_number(count) { kind.file_name(number) } else { none }
}

// The words of each title and each text on the page. An editor may put a line in a span of its own,
// or spread it over several. A strict XML reader wouldn't do, since it gives up on a damaged page.
fn lines_of(svg: Str) -> List<Text> {
  var lines = List<Text>(), open = List<Text>()
  for token in html.tokenizer(svg) {
    match token {
      :start(tag) if holds_words(tag.name) and not tag.is_self_closing => open.push("")
      :text(words) => for edit line in open { line += words }
      :end(name) if holds_words(name) => if open.pop() is some(line) { lines.push(line) }
      else => {}
    }
  }

  lines
}

// An XML tool may give each element a prefix, as in ns0:text.
fn holds_words(element: Str) -> Bool {
  (element.cut(':').1 else element) is "title" | "text" | "tspan"
}

// Footers

const signature: Str = "Sort the Broken Plates · Print at actual size"
const numerals = ascii_set("-0123456789")

// The options that make the same pages again.
pub data Recipe {
  seed: Int,
  plates: PlateCount,
  shards: ShardCount,
  finds: FindCount?,
  one_glaze: Bool,
  paper: Paper,
}

// A footer has this, and so does the first line that the command prints. `gives_options` reads it.
pub fn Recipe.made_with(self) -> Text {
  finds_option = if @finds is some(count) { " --finds {count}" } else { "" }
  glaze = if @one_glaze { " --one-glaze" } else { "" }
  "Made with --seed {@seed} --plates {@plates} --shards {@shards}{finds_option}{glaze}"
    + " --paper {@paper.name}"
}

pub fn footer(recipe: Recipe, code: Str) -> Text {
  "{signature} · {recipe.made_with()} · Puzzle {code}"
}

// Each footer in a file, with or without a code, and any words that follow it.
pub fn footers(contents: [u8]) -> List<Text> {
  text = html.unescape(contents.utf8_lossy())
  endings = text.split_text(signature)[1..].filter(rest => gives_options(rest))
  endings.map(rest => "{signature}{rest.cut('<').0}")
}

pub fn has_footer(contents: [u8]) -> Bool { not footers(contents).is_empty() }

// Whether a file's footers are this one, and no other. Words may have been added after it.
pub fn has_only_footer(found: [Text], expected: Str) -> Bool {
  not found.is_empty() and found.all(each => each.starts_with(expected))
}

// Whether the words after a signature have the options of any puzzle, from any version so far.
fn gives_options(rest: Str) -> Bool {
  var words = scan.new(rest)
  for before_number in [" · Made with --seed ", " --plates ", " --shards "] {
    if not words.eat(before_number) or not eat_number(edit words) { return false }
  }

  if words.eat(" --finds ") and not eat_number(edit words) { return false }
  _ = words.eat(" --one-glaze")
  Paper.all.any(paper => words.rest.starts_with(" --paper {paper.name}"))
}

fn eat_number(edit words: scan.Scanner) -> Bool { words.eat_while(numerals).to_int() is not none }
