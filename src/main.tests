// These tests run the real main on a simulated machine, and make a puzzle in an empty folder.
// Folders that already have pages are in replacing.tests and topping_up.tests.
import server/scenarios { CommandResult, read_file, run_command }
import ./runs { listing, pages_of_two_plates, small, tiny }

pub fn with_tool(files: [(Str, [u8])] = [("notes", "mine")], scene: fn()) {
  scenarios.run(main, autostart: false, files: files, scene)
}

test "it saves a puzzle, and lists the pages" with scenarios {
  with_tool(() => {
    expect run_command("out {small} --seed 1")
      == listing("--seed 1 --plates 2 --shards 4 --paper a4", pages_of_two_plates)
    expect read_file("out/sheet-1.svg") is some(svg) and svg.contains("width='210mm'")
  })
}

test "it prints the glaze and the paper among the options" with scenarios {
  options = "--seed 41 {small} --one-glaze --paper letter"
  with_tool(() => {
    expect run_command("out {options}") == listing(options, pages_of_two_plates)
  })
}

test "it prints the finds after the shards, and before the glaze" with scenarios {
  with_tool(() => {
    expect run_command("out --finds 4 --paper letter --one-glaze --seed 41 --plates 2 --shards 6")
      == CommandResult {
        stdout: "Made with --seed 41 --plates 2 --shards 6 --finds 4 --one-glaze --paper letter\n"
          + "sheet-1.svg\nsheet-2.svg\nfinds-1.svg\nfinds-2.svg\nmat.svg\nkey-1.svg\nkey-2.svg\n",
      }
  })
}

test "the options that it prints make the same puzzle again" with scenarios {
  with_tool(() => {
    first = run_command("a {small} --one-glaze --paper letter")
    recipe = first.stdout.lines()[0].trim_prefix("Made with ")
    expect run_command("b {recipe}") == first
    expect read_file("a/sheet-1.svg") is some(svg) and read_file("b/sheet-1.svg") == svg
  })
}

// What follows the options in the footer of each page that a run saves.
fn footer_endings(folder: Str, options: Str) -> List<Text> {
  run = run_command("{folder} {options}")
  lines = run.stdout.lines()
  lines[1..].map(name => {
    svg = read_file("{folder}/{name}") else panic("a page is missing")
    "{(svg.cut_text(lines[0]).1 else panic("a page has no footer")).cut('<').0}"
  })
}

test "a puzzle has one code, on every page, in any folder and on either paper" (seed: Int)
    with scenarios {
  options = "{tiny} --seed={seed}{each("", " --finds 4")}"
  with_tool(() => {
    endings = footer_endings("a", options) + footer_endings("b", "{options} --paper letter")
    code = endings[0].trim_prefix(" · Puzzle ")
    expect code.size == 6 and code.bytes.all(digit => digit is '0'..='9' | 'A'..='F')
    expect endings.all(ending => ending == " · Puzzle {code}")
  })
}

test "a wrong option exits with 2, and saves nothing" with scenarios {
  wrong = each(
    "--plates 1",
    "--plates 9",
    "--shards 2",
    "--shards 17",
    "--paper a3",
    "--seed x",
    "--finds 0",
    "--finds 1",
    "--finds 5",
  )
  with_tool(() => {
    refused = run_command("out {wrong}")
    expect refused.exit_code == 2 and refused.stderr.contains(wrong.cut(' ').0)
    expect read_file("out/sheet-1.svg") is none
  })
}

test "a folder that can't be made exits with 1" with scenarios {
  with_tool(() => {
    refused = run_command("notes {small}")
    expect refused.exit_code == 1 and refused.stderr.starts_with("broken-plates: \"notes")
    expect read_file("notes") == "mine"
  })
}
