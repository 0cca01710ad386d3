// Runs the whole tool with --top-up.
import server/scenarios { check_concurrent, read_file, run_command, write_file }
import ./main { with_tool }
import ./papers { Paper }
import ./runs {
  earlier_page, first_key_heading, first_puzzle, listing, mat_heading, misnamed, not_a_page,
  other_paper, other_puzzle, pages_in_folder, pages_of_two_plates, save_whole, stand_in, tiny,
  translated_heading, usual, usual_pages, whole_page,
}

// What it saves

test "topping up needs a seed, and can't replace" with scenarios {
  (options, other) =
    each(("", "--seed"), ("--seed 1 --replace", "--replace"), ("--replace", "--replace"))
  with_tool(() => {
    refused = run_command("out --top-up {options}")
    expect refused.exit_code == 2 and refused.stdout == "" and refused.stderr.contains(other)
    expect pages_in_folder().is_empty()
  })
}

test "topping up a folder that doesn't exist saves every page" with scenarios {
  recipe = "--seed 41 --plates 2 --shards 6 --one-glaze --paper letter"
  with_tool(() => {
    expect run_command("out {recipe} --top-up") == listing(recipe, pages_of_two_plates)
  })
}

test "topping up leaves an edited page alone, and then finds nothing to save" with scenarios {
  set_time_limit(120s)
  (mat, recipe) = (stand_in(first_puzzle, translated_heading), "--seed 1 {usual}")
  with_tool(() => {
    write_file("out/mat.svg", mat)
    write_file("out/notes.txt", "Print on card.\n")
    expect run_command("out --seed 1 --top-up")
      == listing(recipe, usual_pages.filter(name => name != "mat.svg"))
    expect run_command("out {recipe} --top-up") == listing(recipe, [])
    expect read_file("out/mat.svg") == mat and read_file("out/notes.txt") == "Print on card.\n"
  })
}

test "topping up lists the pages that it saved, in the usual order" with scenarios {
  set_time_limit(120s)
  recipe = "--seed 1 --plates 3 --shards 9 --finds 3 --paper a4"
  with_tool(() => {
    for name in ["sheet-1", "sheet-3", "finds-1", "finds-3", "mat", "key-2", "key-3"] {
      write_file("out/{name}.svg", stand_in("{recipe} · Puzzle F3B89F", translated_heading))
    }

    expect run_command("out --top-up {recipe}")
      == listing(recipe, ["sheet-2.svg", "finds-2.svg", "key-1.svg"])
  })
}

test "whichever pages are lost come back byte for byte, and the rest stay as they are" (
  seed: Int,
  kept_bits: u16,
  paper: Paper,
) with scenarios {
  set_time_limit(120s)
  recipe = "{tiny}{each("", " --finds 2")} --paper {paper.name}"
  with_tool(() => {
    var lost = List<Text>(), expected = Map<Text, Text>()
    for at, name in save_whole("--seed={seed} {recipe}") {
      expected[name] = whole_page(name)
      if ((kept_bits >> at) & 1) == 1 {
        expected[name] += "<!-- edited -->"
        write_file("out/{name}", expected[name])
      } else {
        lost.push(name)
      }
    }

    expect run_command("out --seed={seed} {recipe} --top-up")
      == listing("--seed {seed} {recipe}", lost)
    expect expected.all((name, svg) => read_file("out/{name}") == svg)
    expect pages_in_folder().size == expected.size
  })
}

test "pages that an XML tool saved again are topped up, and then replaced" with scenarios {
  set_time_limit(120s)
  mat = stand_in(first_puzzle, mat_heading).replace("·", "&#183;")
  key = stand_in(first_puzzle, first_key_heading).replace("·", "&#xb7;")
  with_tool(() => {
    write_file("out/mat.svg", mat)
    write_file("out/key-1.svg", key)
    expect run_command("out --seed 1 --top-up") == listing(
      "--seed 1 {usual}",
      usual_pages.filter(name => name is not "mat.svg" | "key-1.svg"),
    )
    expect read_file("out/mat.svg") == mat and read_file("out/key-1.svg") == key
    expect run_command("out --seed 7 --replace") == listing("--seed 7 {usual}", usual_pages)
  })
}

// Files that aren't this puzzle's pages

test "topping up refuses something that's only named like a page" with scenarios {
  mat = stand_in(first_puzzle, translated_heading)
  with_tool(() => {
    write_file("out/mat.svg", mat)
    write_file("out/key-2.svg", "<svg>mine</svg>\n")
    expect run_command("out --seed 1 --top-up") == not_a_page("key-2.svg")
    expect pages_in_folder() == [mat, "<svg>mine</svg>\n"]
  })
}

test "topping up refuses a folder with any page that may be another puzzle's" with scenarios {
  set_time_limit(120s)
  mat = stand_in(first_puzzle, translated_heading)
  (name, page) = each(
    // Another version's, with a code or from before there were any.
    ("sheet-1.svg", stand_in("--seed 1 {usual} · Puzzle 3FA9C2")),
    ("key-3.svg", stand_in("--seed 1 {usual}")),
    // One that has the same code by chance, and a name that this puzzle doesn't use.
    ("finds-8.svg", stand_in("--seed 11 {usual} · Puzzle 944787")),
    // Two puzzles' pages pasted together.
    ("key-1.svg", mat + earlier_page),
  )
  with_tool(() => {
    write_file("out/mat.svg", mat)
    write_file("out/{name}", page)
    expect run_command("out --seed 1 --top-up") == other_puzzle(name)
    expect pages_in_folder() == [mat, page]
  })
}

test "a page with no code is refused even if it's the only one" with scenarios {
  with_tool(() => {
    write_file("out/mat.svg", stand_in("--seed 1 {usual}", mat_heading))
    expect run_command("out --seed 1 --top-up") == other_puzzle("mat.svg")
  })
}

test "another puzzle's pages don't pass for a folder that lacks none" with scenarios {
  with_tool(() => {
    expect run_command("out {tiny} --seed 2").exit_code == 0
    expect run_command("out {tiny} --seed 1 --top-up") == other_puzzle("key-1.svg")
  })
}

test "a puzzle whose gap cut a plate in two isn't made again" with scenarios {
  set_time_limit(120s)
  ending = "--seed 295 {usual} · Puzzle 9B98DB"
  with_tool(() => {
    write_file("out/mat.svg", stand_in(ending, mat_heading))
    expect run_command("out --seed 295 --top-up") == other_puzzle("mat.svg")
  })
}

test "a puzzle whose plates were broken afresh is topped up by its own code" with scenarios {
  set_time_limit(120s)
  (recipe, name, page, saved) = each(
    (
      "--seed 295 {usual}",
      "mat.svg",
      stand_in("--seed 295 --plates 3 --shards 9 --paper letter · Puzzle 4964C5", mat_heading),
      "sheet-1 sheet-2 sheet-3 key-1 key-2 key-3",
    ),
    (
      "--seed 187 --plates 3 --shards 9 --finds 3 --paper a4",
      "key-2.svg",
      stand_in(
        "--seed 187 --plates 3 --shards 9 --finds 3 --paper a4 · Puzzle 15CD7E",
        "Key 2 of 3: the gray bird plate",
      ),
      "sheet-1 sheet-2 sheet-3 finds-1 finds-2 finds-3 mat key-1 key-3",
    ),
  )
  with_tool(() => {
    write_file("out/{name}", page)
    expect run_command("out {recipe} --top-up")
      == listing(recipe, saved.words().map(each => "{each}.svg"))
  })
}

test "a puzzle whose picture was on the missing shard isn't made again" with scenarios {
  recipe = "--seed 642 {tiny} --one-glaze --paper a4"
  with_tool(() => {
    write_file("out/mat.svg", stand_in("{recipe} · Puzzle 9B8387", mat_heading))
    expect run_command("out {recipe} --top-up") == other_puzzle("mat.svg")
  })
}

// Headings

test "a sheet that was renamed doesn't pass for a lost one" with scenarios {
  set_time_limit(120s)
  sheets = [
    stand_in(first_puzzle, "Shards: sheet 1 of 3"),
    stand_in(first_puzzle, "Shards: sheet 3 of 3"),
  ]
  with_tool(() => {
    write_file("out/sheet-1.svg", sheets[0])
    write_file("out/sheet-2.svg", sheets[1])
    expect run_command("out --seed 1 --top-up") == misnamed("sheet-2.svg", "sheet-3.svg")
    expect pages_in_folder() == sheets
  })
}

test "a page whose heading was translated is taken at its name" with scenarios {
  set_time_limit(120s)
  with_tool(() => {
    write_file("out/sheet-1.svg", stand_in(first_puzzle, "Shards: sheet 1 of 3"))
    write_file("out/sheet-2.svg", stand_in(first_puzzle, "Tessons : feuille 2 sur 3"))
    write_file("out/key-3.svg", stand_in(first_puzzle, "Key 3 of 3: the green butterfly plate"))
    expect run_command("out --seed 1 --top-up")
      == listing("--seed 1 {usual}", ["sheet-3.svg", "mat.svg", "key-1.svg", "key-2.svg"])
  })
}

type Translated = nothing | title | page | both

fn with_heading_translated(svg: Str, translated: Translated) -> Text {
  heading = (svg.cut_text("<title>").1 else panic("a page has a title")).cut('<').0
  var edited: Text = svg
  if translated is :title | :both {
    edited = edited.replace(">{heading}</title>", ">Jeu</title>")
  }

  if translated is :page | :both { edited = edited.replace(">{heading}</text>", ">Jeu</text>") }
  edited
}

test "a page that still has its heading passes for no other" (
  from: u8,
  to: u8,
  translated: Translated,
) with scenarios {
  set_time_limit(120s)
  options = "{tiny} --seed 1 --finds 2"
  with_tool(() => {
    names = save_whole(options)
    targets = names + ["sheet-01.svg", "finds-12.svg", "key-2027.svg"]
    (true_name, name) = (names[Int(from) % names.size], targets[Int(to) % targets.size])
    svg = with_heading_translated(whole_page(true_name), translated)
    write_file("out/{name}", svg)

    run = run_command("out {options} --top-up")
    if name == true_name or translated is :both {
      expect run.exit_code == 0
        and run.stdout.lines()[1..].map(line => "{line}") == names.filter(each => each != name)
    } else {
      expect run == misnamed(name, true_name)
      expect names.all(each => each == name or read_file("out/{each}") is none)
    }

    expect read_file("out/{name}") == svg
  })
}

// Papers

test "topping up never mixes two papers' sheets, but other pages suit both" with scenarios {
  set_time_limit(120s)

  // Seed 1 has two sheets on either paper. Seed 14 has two on A4, and three on letter.
  (seed, made_on, lost, topped_up_on, is_refused) = each(
    (1, "letter", "sheet-2.svg", "a4", true),
    (1, "a4", "sheet-2.svg", "letter", true),
    (14, "letter", "sheet-3.svg", "a4", true),
    (14, "a4", "mat.svg", "letter", true),
    (1, "a4", "mat.svg", "letter", false),
    (14, "letter", "key-2.svg", "a4", false),
    (14, "letter", "sheet-", "a4", false),
  )
  options = "--seed {seed} {tiny} --paper"
  with_tool(() => {
    for name in run_command("a {options} {made_on}").stdout.lines()[1..] {
      if name.starts_with(lost) { continue }
      write_file("out/{name}", read_file("a/{name}") else panic("a page is missing"))
    }

    before = pages_in_folder()
    run = run_command("out {options} {topped_up_on} --top-up")
    if is_refused {
      expect run == other_paper("sheet-1.svg", made_on) and pages_in_folder() == before
    } else {
      saved = save_whole("{options} {topped_up_on}").filter(name => name.starts_with(lost))
      expect run == listing("{options} {topped_up_on}", saved) and not saved.is_empty()
      expect pages_in_folder().sorted() == (before + saved.map(name => whole_page(name))).sorted()
    }
  })
}

test "one sheet on the other paper is refused" with scenarios {
  ending = "--seed 1 --plates 3 --shards 9 --paper letter · Puzzle 944787"
  with_tool(() => {
    write_file("out/sheet-1.svg", stand_in(ending, "Shards: sheet 1 of 3"))
    expect run_command("out --seed 1 --top-up") == other_paper("sheet-1.svg", "letter")
  })
}

test "a whole set of sheets on the other paper gets its mat and key" with scenarios {
  options = "--seed 41 --plates 2 --shards 6 --one-glaze --paper"
  with_tool(() => {
    for at in 1..=2 {
      sheet = stand_in("{options} letter · Puzzle BFFAF3", "Shards: sheet {at} of 2")
      write_file("out/sheet-{at}.svg", sheet)
    }

    expect run_command("out {options} a4 --top-up")
      == listing("{options} a4", ["mat.svg", "key-1.svg", "key-2.svg"])
  })
}

test "sheets that are already mixed don't pass for a folder that lacks none" with scenarios {
  set_time_limit(120s)
  name = each("sheet-2.svg", "sheet-3.svg")
  with_tool(() => {
    expect save_whole("{tiny} --seed 14 --paper letter").has(name)
    expect not run_command("out {tiny} --seed 14").stdout.contains("sheet-3.svg")
    write_file("out/{name}", whole_page(name))
    expect run_command("out {tiny} --seed 14 --top-up") == other_paper(name, "letter")
  })
}

// Which file is named when several are wrong

test "a file that isn't a page is named before another puzzle's page" with scenarios {
  with_tool(() => {
    write_file("out/mat.svg", stand_in("--seed 7 {usual} · Puzzle 7EEAAC", mat_heading))
    write_file("out/sheet-2.svg", "<svg>mine</svg>\n")
    expect run_command("out --seed 1 --top-up") == not_a_page("sheet-2.svg")
  })
}

test "misnamed and other puzzles' pages are named in turn, and the paper comes last"
    with scenarios {
  set_time_limit(120s)
  options = "{tiny} --seed 1"
  with_tool(() => {
    _ = save_whole("{options} --paper letter")
    write_file("out/sheet-1.svg", whole_page("sheet-1.svg"))
    expect run_command("out {options} --top-up") == other_paper("sheet-1.svg", "letter")

    // Each of these faults hides those before it.
    for (name, page, refusal) in [
      ("sheet-8.svg", whole_page("mat.svg"), misnamed("sheet-8.svg", "mat.svg")),
      ("key-2.svg", copy earlier_page, other_puzzle("key-2.svg")),
      ("key-1.svg", stand_in(first_puzzle, mat_heading), misnamed("key-1.svg", "mat.svg")),
      ("sheet-9.svg", "<svg>mine</svg>", not_a_page("sheet-9.svg")),
    ] {
      write_file("out/{name}", page)
      expect run_command("out {options} --top-up") == refusal
    }
  })
}

// Races and faults

test "a top-up and another run act as if one came after the other" with scenarios {
  set_time_limit(120s)
  second = each(
    "--seed 1 --top-up",
    "--seed 1 --top-up --paper letter",
    "--seed 2 --top-up",
    "--seed 2 --replace",
  )
  with_tool(() => check_concurrent("out {tiny} --seed 1 --top-up", "out {tiny} {second}"))
}

test "a top-up that's cut short changes no page, and another finishes the job" with scenarios {
  set_time_limit(120s)
  command = "out {tiny} --seed 1 --top-up"
  with_tool(() => {
    _ = save_whole("{tiny} --seed 1")
    mat = whole_page("mat.svg") + "<!-- edited -->"
    write_file("out/mat.svg", mat)
    for name in ["sheet-1.svg", "key-2.svg"] { write_file("out/{name}", whole_page(name)) }
    before = pages_in_folder()
    complete =
      [mat] + ["sheet-1", "key-1", "sheet-2", "key-2"].map(name => whole_page("{name}.svg"))

    var exit_code = -1
    simulate(() => { exit_code = run_command(command).exit_code })

    left = pages_in_folder()
    expect before.all(svg => left.has(svg)) and left.all(svg => complete.has(svg))
    if exit_code != 0 { expect run_command(command).exit_code == 0 }
    expect pages_in_folder() == complete
  })
}
