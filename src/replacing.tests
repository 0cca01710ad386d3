// Runs the whole tool on a folder that already has pages, with --replace or with no flag.
import server/scenarios { CommandResult, check_concurrent, read_file, run_command, write_file }
import ./main { with_tool }
import ./runs {
  earlier_page, first_key_heading, first_puzzle, in_use, listing, mat_heading, misnamed, not_a_page,
  pages_in_folder, small, stand_in, tiny, translated_heading, usual, usual_pages,
}

// Without --replace

test "an earlier puzzle is left alone unless it may be replaced" with scenarios {
  with_tool(() => {
    expect run_command("out {small} --seed 1").exit_code == 0
    before = read_file("out/sheet-1.svg")
    expect run_command("out {small} --seed 2") == in_use()
    expect read_file("out/sheet-1.svg") == before
  })
}

test "any one page of an earlier puzzle is enough to refuse the folder" with scenarios {
  page = each("mat.svg", "sheet-1.svg", "sheet-12.svg", "finds-1.svg", "key-2.svg", "key-8.svg")
  with_tool(files: [("out/{page}", earlier_page)], () => {
    expect run_command("out {tiny} --seed 1").exit_code == 1
    expect pages_in_folder() == [earlier_page]
  })
}

test "a run that can't replace says that a misnamed page is a puzzle's" with scenarios {
  options = each(tiny, "--seed 7")
  with_tool(() => {
    write_file("out/key-2027.svg", stand_in(first_puzzle, first_key_heading))
    expect run_command("out {options}") == in_use()
  })
}

// What --replace removes

test "replacing removes all of the earlier pages, and nothing else" with scenarios {
  with_tool(() => {
    expect run_command("out --plates 3 --shards 4 --seed 1").stdout.contains("sheet-3.svg")
    write_file("out/poster.svg", "mine")
    expect run_command("out {small} --seed 1 --replace").exit_code == 0
    expect read_file("out/sheet-3.svg") is none and read_file("out/key-3.svg") is none
    expect read_file("out/poster.svg") == "mine"
  })
}

test "a new puzzle replaces one with a code, and the code isn't printed" with scenarios {
  set_time_limit(120s)
  with_tool(() => {
    expect run_command("out --seed 1") == listing("--seed 1 {usual}", usual_pages)
    expect run_command("out --seed 34") == in_use()
    expect run_command("out --seed 34 --replace") == listing("--seed 34 {usual}", usual_pages)
  })
}

test "a new puzzle replaces one from before there were codes" with scenarios {
  set_time_limit(120s)
  with_tool(() => {
    write_file("out/mat.svg", stand_in("--seed 7 {usual}"))
    expect run_command("out --seed 86") == in_use()
    expect run_command("out --seed 86 --replace") == listing("--seed 86 {usual}", usual_pages)
  })
}

test "an earlier puzzle's finds are refused or replaced by a run that has none" with scenarios {
  earlier = stand_in("--seed 7 --plates 5 --shards 9 --finds 2 --paper a4 · Puzzle 3FA9C2")
  with_tool(() => {
    write_file("out/finds-5.svg", earlier)
    expect run_command("out --seed 1") == in_use()
    expect run_command("out --seed 1 --replace") == listing("--seed 1 {usual}", usual_pages)
    expect read_file("out/finds-5.svg") is none
  })
}

test "it lists the finds between the sheets and the mat, and replaces them" with scenarios {
  set_time_limit(120s)
  with_tool(() => {
    expect run_command("out --seed 1 --finds 3") == CommandResult {
      stdout: "Made with --seed 1 --plates 3 --shards 9 --finds 3 --paper a4\n"
        + "sheet-1.svg\nsheet-2.svg\nsheet-3.svg\nfinds-1.svg\nfinds-2.svg\nfinds-3.svg\n"
        + "mat.svg\nkey-1.svg\nkey-2.svg\nkey-3.svg\n",
    }

    expect run_command("out --seed 2 --plates 2 --finds 2 --replace") == CommandResult {
      stdout: "Made with --seed 2 --plates 2 --shards 9 --finds 2 --paper a4\n"
        + "sheet-1.svg\nsheet-2.svg\nfinds-1.svg\nfinds-2.svg\nmat.svg\nkey-1.svg\nkey-2.svg\n",
    }

    expect read_file("out/finds-3.svg") is none
  })
}

// What it won't remove

test "something that's only named like a page is refused, and nothing is removed" with scenarios {
  (name, path) = each(
    ("key-2024.svg", "key-2024.svg"),
    ("key-1.svg", "key-1.svg"),
    ("finds-2024.svg", "finds-2024.svg"),
    ("sheet-01.svg", "sheet-01.svg"),
    ("sheet-13.svg", "sheet-13.svg/in-a-folder"),
  )
  files = [("out/mat.svg", earlier_page), ("out/{path}", "<svg>mine</svg>")]
  options = "{tiny} --seed 1 {each("", "--replace")}"
  with_tool(files: files.map(x => (x.0, x.1.bytes)), () => {
    expect run_command("out {options}") == not_a_page(name)
    expect read_file("out/{path}") == "<svg>mine</svg>" and read_file("out/mat.svg") == earlier_page
  })
}

test "a run with finds leaves alone a drawing that's named like them" with scenarios {
  with_tool(() => {
    write_file("out/finds-2024.svg", "<svg>mine</svg>\n")
    expect run_command("out --seed 1 --finds 2 --replace") == not_a_page("finds-2024.svg")
    expect read_file("out/finds-2024.svg") == "<svg>mine</svg>\n"
  })
}

test "replacing doesn't remove a drawing that has just the footer's opening words" with scenarios {
  set_time_limit(120s)
  drawing = "<svg xmlns='http://www.w3.org/2000/svg'>"
    + "<!-- Sort the Broken Plates · Print at actual size --><circle r='9'/></svg>\n"
  with_tool(() => {
    write_file("out/key-2.svg", drawing)
    expect run_command("out --seed 7 --replace") == not_a_page("key-2.svg")
    expect pages_in_folder() == [drawing]
  })
}

test "replacing doesn't remove a backup of a page" with scenarios {
  set_time_limit(120s)
  mat = stand_in(first_puzzle, mat_heading)
  backup = stand_in(first_puzzle, first_key_heading)
  with_tool(() => {
    write_file("out/mat.svg", mat)
    write_file("out/key-2027.svg", backup)
    expect run_command("out --seed 7 --replace") == misnamed("key-2027.svg", "key-1.svg")
    expect pages_in_folder() == [mat] and read_file("out/key-2027.svg") == backup
  })
}

// What a folder may hold under a page's name.
type Content = own_page | translated_page | other_page | footer_cut_short(u8)

test "replacing removes a folder's files only if each is the page that its name says" (
  contents: [Content; 3],
) with scenarios {
  set_time_limit(120s)
  names = ["key-2.svg", "mat.svg", "sheet-1.svg"]
  headings = ["Key 2 of 2: the red sun plate", mat_heading, "Shards: sheet 1 of 2"]
  recipe = "--seed -5 --plates 2 --shards 9 --finds 2 --one-glaze --paper letter"
  files = List.filled_by(3, at => match contents[at] {
    :own_page => stand_in(recipe, headings[at])
    :translated_page => stand_in(recipe, translated_heading)
    :other_page => stand_in(recipe, headings[(at + 1) % 3])
    :footer_cut_short(kept) => stand_in(recipe[..Int(kept) % recipe.size], headings[at])
  })

  with_tool(() => {
    for at, name in names { write_file("out/{name}", files[at]) }
    run = run_command("out {tiny} --seed 1 --replace")
    to_keep = [0, 1, 2].filter(at => contents[at] is :other_page | :footer_cut_short(_))
    if to_keep.is_empty() {
      expect run.exit_code == 0 and not pages_in_folder().any(svg => files.has(svg))
    } else {
      // The first of them is named, whatever is wrong with it.
      expect run.exit_code == 1 and run.stdout == ""
      expect run.stderr.starts_with("broken-plates: {names[to_keep[0]]} in out ")
      expect pages_in_folder().sorted() == files.sorted()
    }
  })
}

// Races and faults

test "two runs into one folder act as if one came after the other" with scenarios {
  set_time_limit(120s)
  options = "out {tiny} {each("", "--replace")}"
  with_tool(() => check_concurrent("{options} --seed 1", "{options} --seed 2"))
}

test "a run that's cut short never leaves pages of two puzzles" with scenarios {
  set_time_limit(120s)
  earlier = ["finds-2.svg", "key-1.svg", "key-3.svg", "mat.svg", "sheet-1.svg", "sheet-3.svg"]
  with_tool(() => {
    for name in earlier { write_file("out/{name}", earlier_page) }
    var exit_code = -1
    simulate(() => {
      exit_code = run_command("out {tiny} --seed 1 --replace").exit_code
    })

    left = pages_in_folder()
    is_new = left.map(svg => svg.contains("--seed 1 ") and svg.ends_with("</svg>\n"))
    expect left.all(svg => svg == earlier_page) or not is_new.has(false)
    if exit_code == 0 { expect is_new == [true, true, true, true, true] }
  })
}
