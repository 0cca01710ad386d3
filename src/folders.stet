// Saves a puzzle's pages, and keeps them apart from any other puzzle's.
import io
import ./labels { is_page_name, is_sheet_name }
import ./pages { Page, Printout }

// The folder has a page of another puzzle.
pub type InUse {}

// Something in the folder is named like a page, but doesn't have a page's footer.
pub data NotAPage { name: Text }

// A page in the folder has the heading of another, and none that fits its name.
pub data Misnamed { name: Text, true_name: Text }

// A page in the folder has a footer that isn't the puzzle's, on either paper.
pub data OtherPuzzle { name: Text }

// The folder has a sheet on the other paper, and topping it up wouldn't leave one whole set.
pub data OtherPaper { name: Text }

// An earlier puzzle's pages all go before any new one is saved, since a sheet that was left over
// would add shards that fit nothing.
pub fn save(folder: Path, all: [Page], may_replace: Bool) {
  // Otherwise the next run wouldn't know them as pages.
  require all.all(page => is_page_name(page.name) and labels.has_footer(page.svg))

  // `save_new` never replaces a file, so a file can only be lost by `remove`.
  claim never uses files except [files.read, io.make_folders, io.lock, io.remove, io.save_new]
  claim if not may_replace { io.remove never called }
  claim before io.remove(removed, _) {
    any io.list_names(_) returned names {
      any name in names { is_page_name(name) and removed == path_in(folder, name) }
    }
  }

  // Whatever a file is called, it's only removed if it was read and has a puzzle's footer. It's
  // never removed under another page's name.
  claim before io.remove(removed, _) {
    last io.list_names returned names and any name in names {
      removed == path_in(folder, name) and any io.read(path, _) returned contents {
        path == removed and labels.has_footer(contents) and labels.true_name(name, contents) is none
      }
    }
  }

  // The folder is looked through once it's locked, and no page that was found is still there when
  // the first new one is saved.
  claim before io.list_names(listed) { listed == folder and io.lock returned _ }
  claim before io.save_new(_, _, _) {
    last io.list_names returned names and every name in names {
      if is_page_name(name) {
        any io.remove(removed, _) returned _ { removed == path_in(folder, name) }
      }
    }
  }

  claim if succeeds {
    every page in all {
      any io.save_new(path, contents, _) returned _ {
        path == path_in(folder, page.name) and contents == page.svg.bytes
      }
    }
  }

  io.make_folders(folder)
  _lock = io.lock("{folder}/")
  names = io.list_names(folder)

  // This comes before any change, so that a folder that's refused is left as it was.
  for name in names {
    if not is_page_name(name) { continue }
    contents = read_page(folder, name)
    if may_replace { check_heading(name, contents) }
  }

  for name in names {
    if not is_page_name(name) { continue }
    if not may_replace { fail InUse {} }
    io.remove(path_in(folder, name))
  }

  for page in all { io.save_new(path_in(folder, page.name), page.svg) }
}

// Saves those of a puzzle's pages that the folder lacks, and returns their names. Those that it has
// may be `wanted`, or from the same puzzle `on_other_paper`.
pub fn top_up(folder: Path, wanted: Printout, on_other_paper: Printout) -> List<Text> {
  // None of these changes or removes a file.
  claim never uses files except [files.read, io.make_folders, io.lock, io.sync, io.save_new]
  claim before io.list_names(listed) { listed == folder and io.lock returned _ }

  // Only the puzzle's pages are saved, just as they were drawn.
  claim before io.save_new(path, contents, _) {
    any page in wanted.pages {
      path == path_in(folder, page.name) and contents == page.svg.bytes
    }
  }

  // Nothing is saved beside another puzzle's page, and no sheet beside one on the other paper.
  claim before io.save_new(_, _, _) {
    last io.list_names returned names and every name in names {
      if is_page_name(name) {
        was_from(folder, name, wanted) or was_from(folder, name, on_other_paper)
      }
    }
  }

  claim before io.save_new(path, _, _) {
    last io.list_names returned names and any page in wanted.pages {
      path == path_in(folder, page.name) and every name in names {
        if is_sheet_name(page.name) and is_sheet_name(name) { was_from(folder, name, wanted) }
      }
    }
  }

  // Afterward each page is there, and those that were found are this puzzle's.
  claim if succeeds {
    last io.list_names returned names and every page in wanted.pages {
      names.has(page.name) or any io.save_new(path, contents, _) returned _ {
        path == path_in(folder, page.name) and contents == page.svg.bytes
      }
    }
  }

  claim if succeeds {
    last io.list_names returned names and every name in names {
      if is_page_name(name) {
        was_from(folder, name, wanted) or was_from(folder, name, on_other_paper)
      }
    }
  }

  io.make_folders(folder)
  _lock = io.lock("{folder}/")
  names = io.list_names(folder)

  // A file that isn't a page at all is reported first.
  for name in names {
    if is_page_name(name) { _ = read_page(folder, name) }
  }

  var other_sheets = List<Text>()
  for at, name in names {
    invariant every each in other_sheets { names.has(each) }
    invariant every each in names[..at] {
      if is_sheet_name(each) { other_sheets.has(each) or was_from(folder, each, wanted) }
    }

    if not is_page_name(name) { continue }
    contents = io.read(path_in(folder, name))
    check_heading(name, contents)
    if has_footer_of(contents, wanted) { continue }
    if not has_footer_of(contents, on_other_paper) { fail OtherPuzzle { name } }
    if is_sheet_name(name) { other_sheets.push(name) }
  }

  // Each paper shares out the shards in its own way, and may need more sheets for them. So a mix
  // would have some shards twice, and lack others.
  if other_sheets.first() is some(name) {
    needed =
      names + wanted.pages.map(page => page.name) + on_other_paper.pages.map(page => page.name)
    if needed.any(each => is_sheet_name(each) and not other_sheets.has(each)) {
      fail OtherPaper { name }
    }

    prove every page in wanted.pages {
      if is_sheet_name(page.name) { names.has(page.name) }
    }
  }

  // A run that was cut short may have left a page whose name wouldn't yet survive a power cut.
  io.sync(folder)

  lacking = wanted.pages.filter(page => not names.has(page.name))
  for page in lacking { io.save_new(path_in(folder, page.name), page.svg) }
  lacking.map(page => page.name)
}

// Whether the file was read, had the footer of these pages, and wasn't under another's name.
spec fn was_from(folder: Path, name: Str, printout: Printout) -> Bool {
  any io.read(path, _) returned contents {
    path == path_in(folder, name)
      and has_footer_of(contents, printout)
      and labels.true_name(name, contents) is none
  }
}

// Whether a file has these pages' footer, and no other. The rest of it may have been edited.
fn has_footer_of(contents: [u8], printout: Printout) -> Bool {
  footers = labels.footers(contents)
  not footers.is_empty() and footers.all(footer => footer.starts_with(printout.footer))
}

// Only a plain file is read, since reading a named pipe would wait forever.
fn read_page(folder: Path, name: Str) -> List<u8> {
  path = path_in(folder, name)
  if io.stat(path) is some(found) and found.kind is :file {
    contents = io.read(path)
    if labels.has_footer(contents) { return contents }
  }

  fail NotAPage { name }
}

fn check_heading(name: Str, contents: [u8]) {
  if labels.true_name(name, contents) is some(true_name) { fail Misnamed { name, true_name } }
}

fn path_in(folder: Path, name: Str) -> Path { "{folder}/{name}" }
