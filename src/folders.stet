// Saves a puzzle's pages, and keeps them apart from any other puzzle's.
import io
import ./labels { is_page_name, is_sheet_name }
import ./pages { Page, Printout }

// The folder has a page of another puzzle.
pub type InUse {}

// Something in the folder is named like a page, but doesn't have a page's footer.
pub data NotAPage { name: Text }

// A page in the folder has the heading of another, and none that fits its name.
pub data Misnamed { name: Text, true_name: Text }

// A page in the folder has a footer that isn't the puzzle's, on either paper.
pub data OtherPuzzle { name: Text }

// The folder has a sheet on the other paper, and topping it up wouldn't leave one whole set.
pub data OtherPaper { name: Text }

// An earlier puzzle's pages all go before any new one is saved, since a sheet that was left over
// would add shards that fit nothing.
pub fn save(folder: Path, all: [Page], may_replace: Bool) {
  // Otherwise the next run wouldn't know them as pages.
  require all.all(page => is_page_name(page.name) and labels.has_footer(page.svg))

  // `save_new` never replaces a file, so a file can only be lost by `remove`.
  claim never uses files except [files.read, io.make_folders, io.lock, io.remove, io.save_new]
  claim if not may_replace { io.remove never called }

  // A file is only removed if it has a page's name, was read, and has a puzzle's footer. It's never
  // removed under another page's name.
  claim before io.remove(removed, _) {
    last io.list_names returned names and any name in names {
      is_page_name(name)
        and removed == path_in(folder, name)
        and any io.read(path, _) returned contents {
          path == removed
            and labels.has_footer(contents)
            and labels.true_name(name, contents) is none
        }
    }
  }

  // The folder is looked through once it's locked, and no page that was found is still there when
  // the first new one is saved.
  claim before io.list_names(listed) { listed == folder and io.lock returned _ }
  claim before io.save_new(_, _, _) {
    last io.list_names returned names and every name in names {
      if is_page_name(name) {
        any io.remove(removed, _) returned _ { removed == path_in(folder, name) }
      }
    }
  }

  claim if succeeds {
    every page in all {
      any io.save_new(path, contents, _) returned _ {
        path == path_in(folder, page.name) and contents == page.svg.bytes
      }
    }
  }

  io.make_folders(folder)
  _lock = io.lock("{folder}/")
  names = page_names(folder)
  if may_replace { remove_pages(folder, names) } else { check_unused(folder, names) }
  for page in all { io.save_new(path_in(folder, page.name), page.svg) }
}

fn remove_pages(folder: Path, names: [Text]) {
  claim if succeeds {
    every name in names {
      any io.remove(removed, _) returned _ { removed == path_in(folder, name) }
    }
  }

  // Every file is checked before any goes, so that a folder that's refused is left as it was.
  for name in names {
    (contents, _) = read_page(folder, name)
    check_name(name, labels.true_name(name, contents))
  }

  for name in names { io.remove(path_in(folder, name)) }
}

fn check_unused(folder: Path, names: [Text]) {
  // A file that isn't a page at all is reported first, since replacing wouldn't remove it.
  for name in names { _ = read_page(folder, name) }
  if not names.is_empty() { fail InUse {} }
}

// Saves those of a puzzle's pages that the folder lacks, and returns their names. Those that it has
// may be `wanted`, or from the same puzzle `on_other_paper`.
pub fn top_up(folder: Path, wanted: Printout, on_other_paper: Printout) -> List<Text> {
  // None of these changes or removes a file.
  claim never uses files except [files.read, io.make_folders, io.lock, io.sync, io.save_new]
  claim before io.list_names(listed) { listed == folder and io.lock returned _ }

  // Only the puzzle's pages are saved, just as they were drawn.
  claim before io.save_new(path, contents, _) {
    any page in wanted.pages {
      path == path_in(folder, page.name) and contents == page.svg.bytes
    }
  }

  // Nothing is saved beside another puzzle's page, and no sheet beside one on the other paper.
  claim before io.save_new(_, _, _) {
    last io.list_names returned names and every name in names {
      if is_page_name(name) {
        was_from(folder, name, wanted) or was_from(folder, name, on_other_paper)
      }
    }
  }

  claim before io.save_new(path, _, _) {
    last io.list_names returned names and any page in wanted.pages {
      path == path_in(folder, page.name) and every name in names {
        if is_sheet_name(page.name) and is_sheet_name(name) { was_from(folder, name, wanted) }
      }
    }
  }

  // Afterward each page is there, and those that were found are this puzzle's.
  claim if succeeds {
    last io.list_names returned names and every page in wanted.pages {
      names.has(page.name) or any io.save_new(path, contents, _) returned _ {
        path == path_in(folder, page.name) and contents == page.svg.bytes
      }
    }
  }

  claim if succeeds {
    last io.list_names returned names and every name in names {
      if is_page_name(name) {
        was_from(folder, name, wanted) or was_from(folder, name, on_other_paper)
      }
    }
  }

  io.make_folders(folder)
  _lock = io.lock("{folder}/")
  names = page_names(folder)

  // Every file is read before any is judged, so one that isn't a page at all is reported first.
  found = read_labels(folder, names)
  check_puzzle(found, wanted, on_other_paper)
  check_paper(found, wanted, on_other_paper)

  // A run that was cut short may have left a page whose name wouldn't yet survive a power cut.
  io.sync(folder)

  lacking = wanted.pages.filter(page => not names.has(page.name))
  for page in lacking { io.save_new(path_in(folder, page.name), page.svg) }
  lacking.map(page => page.name)
}

// Whether the file was read, had this printout's footer, and wasn't under another's name.
spec fn was_from(folder: Path, name: Str, printout: Printout) -> Bool {
  any io.read(path, _) returned contents {
    path == path_in(folder, name)
      and labels.has_only_footer(labels.footers(contents), printout.footer)
      and labels.true_name(name, contents) is none
  }
}

// What a page in the folder says that it is. The rest isn't kept, as it may hold a large picture.
data Found { name: Text, true_name: Text?, footers: List<Text> }

fn read_labels(folder: Path, names: [Text]) -> List<Found> {
  claim if succeeds {
    result.size == names.size
      and every at, name in names { result[at].name == name and was_read(folder, result[at]) }
  }

  var found = List<Found>()
  for name in names {
    (contents, footers) = read_page(folder, name)
    found.push(Found { name, true_name: labels.true_name(name, contents), footers })
  }

  found
}

spec fn was_read(folder: Path, page: Found) -> Bool {
  any io.read(path, _) returned contents {
    path == path_in(folder, page.name)
      and page.footers == labels.footers(contents)
      and page.true_name == labels.true_name(page.name, contents)
  }
}

fn Found.is_from(self, printout: Printout) -> Bool {
  labels.has_only_footer(@footers, printout.footer)
}

// Every page has to be under its own name, and be this puzzle's, on either paper.
fn check_puzzle(found: [Found], wanted: Printout, on_other_paper: Printout) {
  claim if succeeds {
    every page in found {
      page.true_name is none and (page.is_from(wanted) or page.is_from(on_other_paper))
    }
  }

  for page in found {
    check_name(page.name, page.true_name)
    if not page.is_from(wanted) and not page.is_from(on_other_paper) {
      fail OtherPuzzle { name: page.name }
    }
  }
}

// Each paper shares out the shards in its own way, and may need more sheets for them, so a mix
// would have some shards twice and lack others. Sheets on the other paper may only stay if they're
// the only ones there, they're a whole set, and they leave no wanted sheet to be saved beside them.
fn check_paper(found: [Found], wanted: Printout, on_other_paper: Printout) {
  claim if succeeds {
    every page in wanted.pages {
      if is_sheet_name(page.name) and found.all(each => each.name != page.name) {
        every sheet in found {
          if is_sheet_name(sheet.name) { sheet.is_from(wanted) }
        }
      }
    }
  }

  sheets = found.filter(page => is_sheet_name(page.name))
  other = sheets.first_where(sheet => not sheet.is_from(wanted)) else return
  is_mixed = sheets.any(sheet => sheet.is_from(wanted))
  if is_mixed or lacks_a_sheet(sheets, on_other_paper) or lacks_a_sheet(sheets, wanted) {
    fail OtherPaper { name: other.name }
  }
}

fn lacks_a_sheet(sheets: [Found], printout: Printout) -> Bool {
  printout.pages.any(
    page => is_sheet_name(page.name) and sheets.all(sheet => sheet.name != page.name)
  )
}

fn page_names(folder: Path) -> List<Text> {
  io.list_names(folder).filter(name => is_page_name(name))
}

// Returns a page's contents and its footers. Only a plain file is read, since reading a named pipe
// would wait forever.
fn read_page(folder: Path, name: Str) -> (List<u8>, List<Text>) {
  path = path_in(folder, name)
  if io.stat(path) is some(found) and found.kind is :file {
    contents = io.read(path)
    footers = labels.footers(contents)
    if not footers.is_empty() { return (contents, footers) }
  }

  fail NotAPage { name }
}

fn check_name(name: Str, true_name: Text?) {
  if true_name is some(other) { fail Misnamed { name, true_name: other } }
}

fn path_in(folder: Path, name: Str) -> Path { "{folder}/{name}" }
