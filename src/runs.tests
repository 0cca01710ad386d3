// What the tests of the whole tool share: options, stand-ins for pages, and the answers to expect.
// A test's folder is out/, unless it says otherwise.
import server/scenarios { CommandResult, read_file, run_command }

pub const small: Str = "--plates 2 --shards 4"
pub const tiny: Str = "--plates 2 --shards 3"
pub const usual: Str = "--plates 3 --shards 9 --paper a4"

pub const usual_pages: List<Text> = [
  "sheet-1.svg", "sheet-2.svg", "sheet-3.svg", "mat.svg", "key-1.svg", "key-2.svg", "key-3.svg",
]

pub const pages_of_two_plates: List<Text> = [
  "sheet-1.svg", "sheet-2.svg", "mat.svg", "key-1.svg", "key-2.svg",
]

// How the footers end in the puzzle that --seed 1 makes.
pub const first_puzzle: Str = "--seed 1 {usual} · Puzzle 944787"

pub const mat_heading: Str = "Sort the Broken Plates"
pub const first_key_heading: Str = "Key 1 of 3: the purple flower plate"
pub const translated_heading: Str = "Quelle assiette est incomplète ?"

// Stands for a page that's already in a folder. `ending` is what follows "Made with" in its footer.
pub fn stand_in(ending: Str, heading: Str = "") -> Text {
  top = if heading.is_empty() { "" } else { "<title>{heading}</title><text>{heading}</text>" }
  "<svg xmlns='http://www.w3.org/2000/svg'>{top}"
    + "<text>Sort the Broken Plates · Print at actual size · Made with {ending}</text></svg>\n"
}

// A page of a puzzle that no test asks for.
pub const earlier_page: Text = stand_in("--seed 0 {usual}")

// The contents of each page in out/.
pub fn pages_in_folder() -> List<Text> {
  var names: List<Text> = ["mat.svg"]
  for number in 1..=12 {
    names += ["sheet-{number}.svg", "finds-{number}.svg", "key-{number}.svg"]
  }

  names.filter_map(name => read_file("out/{name}"))
}

// Runs the tool on the folder whole/, and returns the names of the pages.
pub fn save_whole(options: Str) -> List<Text> {
  run_command("whole {options}").stdout.lines()[1..].map(name => "{name}")
}

pub fn whole_page(name: Str) -> Text { read_file("whole/{name}") else panic("a page is missing") }

// The answer of a run that saved these pages.
pub fn listing(recipe: Str, names: [Text]) -> CommandResult {
  CommandResult { stdout: "Made with {recipe}\n" + names.map(name => "{name}\n").join("") }
}

fn refusal(message: Str) -> CommandResult {
  CommandResult { exit_code: 1, stderr: "broken-plates: {message}\n" }
}

pub fn in_use() -> CommandResult { refusal("out already has a puzzle (see --replace)") }

pub fn not_a_page(name: Str) -> CommandResult {
  refusal("{name} in out isn't from a puzzle, so move it or choose another folder")
}

pub fn misnamed(name: Str, true_name: Str) -> CommandResult {
  refusal("{name} in out has the heading of {true_name}, so rename it or move it")
}

pub fn other_puzzle(name: Str) -> CommandResult {
  refusal(
    "{name} in out may be from another puzzle, since its footer doesn't have this one's options and code"
  )
}

pub fn other_paper(name: Str, paper: Str) -> CommandResult {
  refusal(
    "{name} in out was made with --paper {paper}, and sheets for two papers don't go together"
  )
}
