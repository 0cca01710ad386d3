// Saves a puzzle's pages, and keeps them apart from any other puzzle's.
import io
import ./pages { Page }

// The folder has a page of another puzzle.
pub type InUse {}

fn is_page_name(name: Str) -> Bool {
  if name == "mat.svg" { return true }
  (kind, some(number)) = (name.strip_suffix(".svg") else return false).cut('-') else return false
  (kind == "sheet" or kind == "key") and number.parse_digits(10) is not none
}

// An earlier puzzle's pages all go before any new one is saved, since a sheet that was left over
// would add shards that fit nothing.
pub fn save(folder: Path, all: [Page], may_replace: Bool) {
  claim if not may_replace { io.remove never called }
  claim never uses files except [files.read, io.make_folders, io.lock, io.remove, io.save]

  io.make_folders(folder)
  _lock = io.lock("{folder}/")
  for name in io.list_names(folder) {
    if not is_page_name(name) { continue }
    if not may_replace { fail InUse {} }
    io.remove("{folder}/{name}")
  }

  for page in all { io.save("{folder}/{page.name}", page.svg) }
}

test is_page_name {
  "mat.svg"          => true
  "sheet-12.svg"     => true
  "key-1.svg"        => true
  "key-.svg"         => false
  "key-old.svg"      => false
  "sheet-1.svg.bak"  => false
  "sheet-1-mine.svg" => false
  "poster-1.svg"     => false
}
