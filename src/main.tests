// These tests run the real main on a simulated machine.
import server/scenarios { CommandResult, check_concurrent, read_file, run_command, write_file }
import ./runs {
  earlier_page, first_key_heading, first_puzzle, in_use, listing, mat_heading, misnamed, not_a_page,
  other_paper, other_puzzle, pages_in_folder, pages_of_two_plates, save_whole, small, stand_in,
  tiny, translated_heading, usual, usual_pages, whole_page,
}

fn with_tool(scene: fn()) {
  scenarios.run(main, autostart: false, files: [("notes", "mine")], scene)
}

test "it saves a puzzle, and lists the pages" with scenarios {
  with_tool(() => {
    expect run_command("out {small} --seed 1")
      == listing("--seed 1 --plates 2 --shards 4 --paper a4", pages_of_two_plates)
    expect read_file("out/sheet-1.svg") is some(svg) and svg.contains("width='210mm'")
  })
}

test "the options that it prints make the same puzzle again" with scenarios {
  with_tool(() => {
    first = run_command("a {small} --one-glaze --paper letter")
    recipe = first.stdout.lines()[0].trim_prefix("Made with ")
    expect run_command("b {recipe}") == first
    expect read_file("a/sheet-1.svg") is some(svg) and read_file("b/sheet-1.svg") == svg
  })
}

test "a wrong option exits with 2, and saves nothing" with scenarios {
  wrong = each(
    "--plates 1",
    "--plates 9",
    "--shards 2",
    "--shards 17",
    "--paper a3",
    "--seed x",
    "--finds 0",
    "--finds 1",
    "--finds 5",
  )
  with_tool(() => {
    refused = run_command("out {wrong}")
    expect refused.exit_code == 2 and refused.stderr.contains(wrong.cut(' ').0)
    expect read_file("out/sheet-1.svg") is none
  })
}

test "a folder that can't be made exits with 1" with scenarios {
  with_tool(() => {
    refused = run_command("notes {small}")
    expect refused.exit_code == 1 and refused.stderr.starts_with("broken-plates: \"notes")
    expect read_file("notes") == "mine"
  })
}

test "an earlier puzzle is left alone unless it may be replaced" with scenarios {
  with_tool(() => {
    expect run_command("out {small} --seed 1").exit_code == 0
    before = read_file("out/sheet-1.svg")
    expect run_command("out {small} --seed 2") == in_use()
    expect read_file("out/sheet-1.svg") == before
  })
}

test "replacing removes all of the earlier pages, and nothing else" with scenarios {
  with_tool(() => {
    expect run_command("out --plates 3 --shards 4 --seed 1").stdout.contains("sheet-3.svg")
    write_file("out/poster.svg", "mine")
    expect run_command("out {small} --seed 1 --replace").exit_code == 0
    expect read_file("out/sheet-3.svg") is none and read_file("out/key-3.svg") is none
    expect read_file("out/poster.svg") == "mine"
  })
}

test "two runs into one folder act as if one came after the other" with scenarios {
  set_time_limit(120s)
  options = "out {tiny} {each("", "--replace")}"
  with_tool(() => check_concurrent("{options} --seed 1", "{options} --seed 2"))
}

test "any one page of an earlier puzzle is enough to refuse the folder" with scenarios {
  page = each("mat.svg", "sheet-1.svg", "sheet-12.svg", "finds-1.svg", "key-2.svg", "key-8.svg")
  scenarios.run(main, autostart: false, files: [("out/{page}", earlier_page)], () => {
    expect run_command("out {tiny} --seed 1").exit_code == 1
    expect pages_in_folder() == [earlier_page]
  })
}

test "a run that's cut short never leaves pages of two puzzles" with scenarios {
  set_time_limit(120s)
  earlier = ["finds-2.svg", "key-1.svg", "key-3.svg", "mat.svg", "sheet-1.svg", "sheet-3.svg"]
  with_tool(() => {
    for name in earlier { write_file("out/{name}", earlier_page) }
    var exit_code = -1
    simulate(() => {
      exit_code = run_command("out {tiny} --seed 1 --replace").exit_code
    })

    left = pages_in_folder()
    is_new = left.map(svg => svg.contains("--seed 1 ") and svg.ends_with("</svg>\n"))
    expect left.all(svg => svg == earlier_page) or not is_new.has(false)
    if exit_code == 0 { expect is_new == [true, true, true, true, true] }
  })
}

test "something that's only named like a page is refused, and nothing is removed" with scenarios {
  (name, path) = each(
    ("key-2024.svg", "key-2024.svg"),
    ("key-1.svg", "key-1.svg"),
    ("finds-2024.svg", "finds-2024.svg"),
    ("sheet-01.svg", "sheet-01.svg"),
    ("sheet-13.svg", "sheet-13.svg/in-a-folder"),
  )
  files = [("out/mat.svg", earlier_page), ("out/{path}", "<svg>mine</svg>")]
  options = "{tiny} --seed 1 {each("", "--replace")}"
  scenarios.run(main, autostart: false, files: files.map(x => (x.0, x.1.bytes)), () => {
    expect run_command("out {options}") == not_a_page(name)
    expect read_file("out/{path}") == "<svg>mine</svg>" and read_file("out/mat.svg") == earlier_page
  })
}

// What follows the options in the footer of each page that a run saves.
fn footer_endings(folder: Str, options: Str) -> List<Text> {
  run = run_command("{folder} {options}")
  lines = run.stdout.lines()
  lines[1..].map(name => {
    svg = read_file("{folder}/{name}") else panic("a page is missing")
    "{(svg.cut_text(lines[0]).1 else panic("a page has no footer")).cut('<').0}"
  })
}

test "a puzzle has one code, on every page, in any folder and on either paper" (seed: Int)
    with scenarios {
  options = "{tiny} --seed={seed}{each("", " --finds 4")}"
  with_tool(() => {
    endings = footer_endings("a", options) + footer_endings("b", "{options} --paper letter")
    code = endings[0].trim_prefix(" · Puzzle ")
    expect code.size == 6 and code.bytes.all(digit => digit is '0'..='9' | 'A'..='F')
    expect endings.all(ending => ending == " · Puzzle {code}")
  })
}

test "a new puzzle replaces one with a code, and the code isn't printed" with scenarios {
  set_time_limit(120s)
  with_tool(() => {
    expect run_command("out --seed 1") == listing("--seed 1 {usual}", usual_pages)
    expect run_command("out --seed 34") == in_use()
    expect run_command("out --seed 34 --replace") == listing("--seed 34 {usual}", usual_pages)
  })
}

test "a new puzzle replaces one from before there were codes" with scenarios {
  set_time_limit(120s)
  with_tool(() => {
    write_file("out/mat.svg", stand_in("--seed 7 {usual}"))
    expect run_command("out --seed 86") == in_use()
    expect run_command("out --seed 86 --replace") == listing("--seed 86 {usual}", usual_pages)
  })
}

test "it prints the glaze and the paper among the options" with scenarios {
  options = "--seed 41 {small} --one-glaze --paper letter"
  with_tool(() => {
    expect run_command("out {options}") == listing(options, pages_of_two_plates)
  })
}

test "an earlier puzzle's finds are refused or replaced by a run that has none" with scenarios {
  earlier = stand_in("--seed 7 --plates 5 --shards 9 --finds 2 --paper a4 · Puzzle 3FA9C2")
  with_tool(() => {
    write_file("out/finds-5.svg", earlier)
    expect run_command("out --seed 1") == in_use()
    expect run_command("out --seed 1 --replace") == listing("--seed 1 {usual}", usual_pages)
    expect read_file("out/finds-5.svg") is none
  })
}

test "it lists the finds between the sheets and the mat, and replaces them" with scenarios {
  set_time_limit(120s)
  with_tool(() => {
    expect run_command("out --seed 1 --finds 3") == CommandResult {
      stdout: "Made with --seed 1 --plates 3 --shards 9 --finds 3 --paper a4\n"
        + "sheet-1.svg\nsheet-2.svg\nsheet-3.svg\nfinds-1.svg\nfinds-2.svg\nfinds-3.svg\n"
        + "mat.svg\nkey-1.svg\nkey-2.svg\nkey-3.svg\n",
    }

    expect run_command("out --seed 2 --plates 2 --finds 2 --replace") == CommandResult {
      stdout: "Made with --seed 2 --plates 2 --shards 9 --finds 2 --paper a4\n"
        + "sheet-1.svg\nsheet-2.svg\nfinds-1.svg\nfinds-2.svg\nmat.svg\nkey-1.svg\nkey-2.svg\n",
    }

    expect read_file("out/finds-3.svg") is none
  })
}

test "it prints the finds after the shards, and before the glaze" with scenarios {
  with_tool(() => {
    expect run_command("out --finds 4 --paper letter --one-glaze --seed 41 --plates 2 --shards 6")
      == CommandResult {
        stdout: "Made with --seed 41 --plates 2 --shards 6 --finds 4 --one-glaze --paper letter\n"
          + "sheet-1.svg\nsheet-2.svg\nfinds-1.svg\nfinds-2.svg\nmat.svg\nkey-1.svg\nkey-2.svg\n",
      }
  })
}

test "a run with finds leaves alone a drawing that's named like them" with scenarios {
  with_tool(() => {
    write_file("out/finds-2024.svg", "<svg>mine</svg>\n")
    expect run_command("out --seed 1 --finds 2 --replace") == not_a_page("finds-2024.svg")
    expect read_file("out/finds-2024.svg") == "<svg>mine</svg>\n"
  })
}

test "topping up leaves an edited page alone, and then finds nothing to save" with scenarios {
  set_time_limit(120s)
  (mat, recipe) = (stand_in(first_puzzle, translated_heading), "--seed 1 {usual}")
  with_tool(() => {
    write_file("out/mat.svg", mat)
    write_file("out/notes.txt", "Print on card.\n")
    expect run_command("out --seed 1 --top-up")
      == listing(recipe, usual_pages.filter(name => name != "mat.svg"))
    expect run_command("out {recipe} --top-up") == listing(recipe, [])
    expect read_file("out/mat.svg") == mat and read_file("out/notes.txt") == "Print on card.\n"
  })
}

test "topping up lists the pages that it saved, in the usual order" with scenarios {
  set_time_limit(120s)
  recipe = "--seed 1 --plates 3 --shards 9 --finds 3 --paper a4"
  with_tool(() => {
    for name in ["sheet-1", "sheet-3", "finds-1", "finds-3", "mat", "key-2", "key-3"] {
      write_file("out/{name}.svg", stand_in("{recipe} · Puzzle F3B89F", translated_heading))
    }

    expect run_command("out --top-up {recipe}")
      == listing(recipe, ["sheet-2.svg", "finds-2.svg", "key-1.svg"])
  })
}

test "topping up a folder that doesn't exist saves every page" with scenarios {
  recipe = "--seed 41 --plates 2 --shards 6 --one-glaze --paper letter"
  with_tool(() => {
    expect run_command("out {recipe} --top-up") == listing(recipe, pages_of_two_plates)
  })
}

test "whichever pages are lost come back byte for byte, and the rest stay as they are" (
  seed: Int,
  kept_bits: u16,
  paper: Paper,
) with scenarios {
  set_time_limit(120s)
  recipe = "{tiny}{each("", " --finds 2")} --paper {paper.name}"
  with_tool(() => {
    var lost = List<Text>(), expected = Map<Text, Text>()
    for at, name in save_whole("--seed={seed} {recipe}") {
      expected[name] = whole_page(name)
      if ((kept_bits >> at) & 1) == 1 {
        expected[name] += "<!-- edited -->"
        write_file("out/{name}", expected[name])
      } else {
        lost.push(name)
      }
    }

    expect run_command("out --seed={seed} {recipe} --top-up")
      == listing("--seed {seed} {recipe}", lost)
    expect expected.all((name, svg) => read_file("out/{name}") == svg)
    expect pages_in_folder().size == expected.size
  })
}

test "topping up needs a seed, and can't replace" with scenarios {
  (options, other) =
    each(("", "--seed"), ("--seed 1 --replace", "--replace"), ("--replace", "--replace"))
  with_tool(() => {
    refused = run_command("out --top-up {options}")
    expect refused.exit_code == 2 and refused.stdout == "" and refused.stderr.contains(other)
    expect pages_in_folder().is_empty()
  })
}

test "topping up refuses something that's only named like a page" with scenarios {
  mat = stand_in(first_puzzle, translated_heading)
  with_tool(() => {
    write_file("out/mat.svg", mat)
    write_file("out/key-2.svg", "<svg>mine</svg>\n")
    expect run_command("out --seed 1 --top-up") == not_a_page("key-2.svg")
    expect pages_in_folder() == [mat, "<svg>mine</svg>\n"]
  })
}

test "topping up refuses a folder with any page that may be another puzzle's" with scenarios {
  set_time_limit(120s)
  mat = stand_in(first_puzzle, translated_heading)
  (name, page) = each(
    // Another version's, with a code or from before there were any.
    ("sheet-1.svg", stand_in("--seed 1 {usual} · Puzzle 3FA9C2")),
    ("key-3.svg", stand_in("--seed 1 {usual}")),
    // One that has the same code by chance, and a name that this puzzle doesn't use.
    ("finds-8.svg", stand_in("--seed 11 {usual} · Puzzle 944787")),
    // Two puzzles' pages pasted together.
    ("key-1.svg", mat + earlier_page),
  )
  with_tool(() => {
    write_file("out/mat.svg", mat)
    write_file("out/{name}", page)
    expect run_command("out --seed 1 --top-up") == other_puzzle(name)
    expect pages_in_folder() == [mat, page]
  })
}

test "another puzzle's pages don't pass for a folder that lacks none" with scenarios {
  with_tool(() => {
    expect run_command("out {tiny} --seed 2").exit_code == 0
    expect run_command("out {tiny} --seed 1 --top-up") == other_puzzle("key-1.svg")
  })
}

test "topping up never mixes two papers' sheets, but other pages suit both" with scenarios {
  set_time_limit(120s)

  // Seed 1 has two sheets on either paper. Seed 14 has two on A4, and three on letter.
  (seed, made_on, lost, topped_up_on, is_refused) = each(
    (1, "letter", "sheet-2.svg", "a4", true),
    (1, "a4", "sheet-2.svg", "letter", true),
    (14, "letter", "sheet-3.svg", "a4", true),
    (14, "a4", "mat.svg", "letter", true),
    (1, "a4", "mat.svg", "letter", false),
    (14, "letter", "key-2.svg", "a4", false),
    (14, "letter", "sheet-", "a4", false),
  )
  options = "--seed {seed} {tiny} --paper"
  with_tool(() => {
    for name in run_command("a {options} {made_on}").stdout.lines()[1..] {
      if name.starts_with(lost) { continue }
      write_file("out/{name}", read_file("a/{name}") else panic("a page is missing"))
    }

    before = pages_in_folder()
    run = run_command("out {options} {topped_up_on} --top-up")
    if is_refused {
      expect run == other_paper("sheet-1.svg", made_on) and pages_in_folder() == before
    } else {
      saved = save_whole("{options} {topped_up_on}").filter(name => name.starts_with(lost))
      expect run == listing("{options} {topped_up_on}", saved) and not saved.is_empty()
      expect pages_in_folder().sorted() == (before + saved.map(name => whole_page(name))).sorted()
    }
  })
}

test "sheets that are already mixed don't pass for a folder that lacks none" with scenarios {
  set_time_limit(120s)
  name = each("sheet-2.svg", "sheet-3.svg")
  with_tool(() => {
    expect save_whole("{tiny} --seed 14 --paper letter").has(name)
    expect not run_command("out {tiny} --seed 14").stdout.contains("sheet-3.svg")
    write_file("out/{name}", whole_page(name))
    expect run_command("out {tiny} --seed 14 --top-up") == other_paper(name, "letter")
  })
}

test "a top-up and another run act as if one came after the other" with scenarios {
  set_time_limit(120s)
  second = each(
    "--seed 1 --top-up",
    "--seed 1 --top-up --paper letter",
    "--seed 2 --top-up",
    "--seed 2 --replace",
  )
  with_tool(() => check_concurrent("out {tiny} --seed 1 --top-up", "out {tiny} {second}"))
}

test "a top-up that's cut short changes no page, and another finishes the job" with scenarios {
  set_time_limit(120s)
  command = "out {tiny} --seed 1 --top-up"
  with_tool(() => {
    _ = save_whole("{tiny} --seed 1")
    mat = whole_page("mat.svg") + "<!-- edited -->"
    write_file("out/mat.svg", mat)
    for name in ["sheet-1.svg", "key-2.svg"] { write_file("out/{name}", whole_page(name)) }
    before = pages_in_folder()
    complete =
      [mat] + ["sheet-1", "key-1", "sheet-2", "key-2"].map(name => whole_page("{name}.svg"))

    var exit_code = -1
    simulate(() => { exit_code = run_command(command).exit_code })

    left = pages_in_folder()
    expect before.all(svg => left.has(svg)) and left.all(svg => complete.has(svg))
    if exit_code != 0 { expect run_command(command).exit_code == 0 }
    expect pages_in_folder() == complete
  })
}

test "a puzzle whose gap cut a plate in two isn't made again" with scenarios {
  set_time_limit(120s)
  ending = "--seed 295 {usual} · Puzzle 9B98DB"
  with_tool(() => {
    write_file("out/mat.svg", stand_in(ending, mat_heading))
    expect run_command("out --seed 295 --top-up") == other_puzzle("mat.svg")
  })
}

test "a puzzle whose picture was on the missing shard isn't made again" with scenarios {
  recipe = "--seed 642 {tiny} --one-glaze --paper a4"
  with_tool(() => {
    write_file("out/mat.svg", stand_in("{recipe} · Puzzle 9B8387", mat_heading))
    expect run_command("out {recipe} --top-up") == other_puzzle("mat.svg")
  })
}

test "a sheet that was renamed doesn't pass for a lost one" with scenarios {
  set_time_limit(120s)
  sheets = [
    stand_in(first_puzzle, "Shards: sheet 1 of 3"),
    stand_in(first_puzzle, "Shards: sheet 3 of 3"),
  ]
  with_tool(() => {
    write_file("out/sheet-1.svg", sheets[0])
    write_file("out/sheet-2.svg", sheets[1])
    expect run_command("out --seed 1 --top-up") == misnamed("sheet-2.svg", "sheet-3.svg")
    expect pages_in_folder() == sheets
  })
}

test "a page whose heading was translated is taken at its name" with scenarios {
  set_time_limit(120s)
  with_tool(() => {
    write_file("out/sheet-1.svg", stand_in(first_puzzle, "Shards: sheet 1 of 3"))
    write_file("out/sheet-2.svg", stand_in(first_puzzle, "Tessons : feuille 2 sur 3"))
    write_file("out/key-3.svg", stand_in(first_puzzle, "Key 3 of 3: the green butterfly plate"))
    expect run_command("out --seed 1 --top-up")
      == listing("--seed 1 {usual}", ["sheet-3.svg", "mat.svg", "key-1.svg", "key-2.svg"])
  })
}

type Translated = nothing | title | page | both

fn with_heading_translated(svg: Str, translated: Translated) -> Text {
  heading = (svg.cut_text("<title>").1 else panic("a page has a title")).cut('<').0
  var edited: Text = svg
  if translated is :title | :both {
    edited = edited.replace(">{heading}</title>", ">Jeu</title>")
  }

  if translated is :page | :both { edited = edited.replace(">{heading}</text>", ">Jeu</text>") }
  edited
}

test "a page that still has its heading passes for no other" (
  from: u8,
  to: u8,
  translated: Translated,
) with scenarios {
  set_time_limit(120s)
  options = "{tiny} --seed 1 --finds 2"
  with_tool(() => {
    names = save_whole(options)
    targets = names + ["sheet-01.svg", "finds-12.svg", "key-2027.svg"]
    (true_name, name) = (names[Int(from) % names.size], targets[Int(to) % targets.size])
    svg = with_heading_translated(whole_page(true_name), translated)
    write_file("out/{name}", svg)

    run = run_command("out {options} --top-up")
    if name == true_name or translated is :both {
      expect run.exit_code == 0
        and run.stdout.lines()[1..].map(line => "{line}") == names.filter(each => each != name)
    } else {
      expect run == misnamed(name, true_name)
      expect names.all(each => each == name or read_file("out/{each}") is none)
    }

    expect read_file("out/{name}") == svg
  })
}

test "replacing doesn't remove a backup of a page" with scenarios {
  set_time_limit(120s)
  mat = stand_in(first_puzzle, mat_heading)
  backup = stand_in(first_puzzle, first_key_heading)
  with_tool(() => {
    write_file("out/mat.svg", mat)
    write_file("out/key-2027.svg", backup)
    expect run_command("out --seed 7 --replace") == misnamed("key-2027.svg", "key-1.svg")
    expect pages_in_folder() == [mat] and read_file("out/key-2027.svg") == backup
  })
}

test "replacing doesn't remove a drawing that has just the footer's opening words" with scenarios {
  set_time_limit(120s)
  drawing = "<svg xmlns='http://www.w3.org/2000/svg'>"
    + "<!-- Sort the Broken Plates · Print at actual size --><circle r='9'/></svg>\n"
  with_tool(() => {
    write_file("out/key-2.svg", drawing)
    expect run_command("out --seed 7 --replace") == not_a_page("key-2.svg")
    expect pages_in_folder() == [drawing]
  })
}

// What a folder may hold under a page's name.
type Content = own_page | translated_page | other_page | footer_cut_short(u8)

test "replacing removes a folder's files only if each is the page that its name says" (
  contents: [Content; 3],
) with scenarios {
  set_time_limit(120s)
  names = ["key-2.svg", "mat.svg", "sheet-1.svg"]
  headings = ["Key 2 of 2: the red sun plate", mat_heading, "Shards: sheet 1 of 2"]
  recipe = "--seed -5 --plates 2 --shards 9 --finds 2 --one-glaze --paper letter"
  files = List.filled_by(3, at => match contents[at] {
    :own_page => stand_in(recipe, headings[at])
    :translated_page => stand_in(recipe, translated_heading)
    :other_page => stand_in(recipe, headings[(at + 1) % 3])
    :footer_cut_short(kept) => stand_in(recipe[..Int(kept) % recipe.size], headings[at])
  })

  with_tool(() => {
    for at, name in names { write_file("out/{name}", files[at]) }
    run = run_command("out {tiny} --seed 1 --replace")
    to_keep = [0, 1, 2].filter(at => contents[at] is :other_page | :footer_cut_short(_))
    if to_keep.is_empty() {
      expect run.exit_code == 0 and not pages_in_folder().any(svg => files.has(svg))
    } else {
      expect run.exit_code == 1 and run.stdout == ""
      expect to_keep.any(at => run.stderr.starts_with("broken-plates: {names[at]} in out "))
      expect pages_in_folder().sorted() == files.sorted()
    }
  })
}

test "a run that can't replace says that a misnamed page is a puzzle's" with scenarios {
  with_tool(() => {
    write_file("out/key-2027.svg", stand_in(first_puzzle, first_key_heading))
    expect run_command("out {tiny}") == in_use()
  })
}

test "pages that an XML tool saved again are topped up, and then replaced" with scenarios {
  set_time_limit(120s)
  mat = stand_in(first_puzzle, mat_heading).replace("·", "&#183;")
  key = stand_in(first_puzzle, first_key_heading).replace("·", "&#xb7;")
  with_tool(() => {
    write_file("out/mat.svg", mat)
    write_file("out/key-1.svg", key)
    expect run_command("out --seed 1 --top-up") == listing(
      "--seed 1 {usual}",
      usual_pages.filter(name => name is not "mat.svg" | "key-1.svg"),
    )
    expect read_file("out/mat.svg") == mat and read_file("out/key-1.svg") == key
    expect run_command("out --seed 7 --replace") == listing("--seed 7 {usual}", usual_pages)
  })
}
