import cli
import io
import random
import ./finds { FindCount }
import ./folders
import ./labels { Recipe }
import ./pages
import ./paintings
import ./papers { Paper }
import ./puzzles { PlateCount, ShardCount }

// Makes a paper puzzle of broken plates with one shard missing, and saves its pages in FOLDER.
data Options {
  folder: cli.File,
  plates: PlateCount = 3,  // how many plates, from 2 to 8
  shards: ShardCount = 9,  // how many shards to print of each plate, from 3 to 16
  finds: FindCount?,  // add a page of 2 to 4 finds for each plate, to pick the missing shard from
  one_glaze: Bool,  // paint every plate in the same colors, which is harder
  paper: Paper = :a4,  // the size of the pages
  seed: Int?,  // make this puzzle again, in place of a new one
  replace: Bool,  // remove the pages of a puzzle that's already in FOLDER
  top_up: Bool,  // save just the pages that FOLDER has lost, given the options from a footer
}
  where not top_up or (seed is not none and not replace),
    "--top-up needs --seed, and can't be given with --replace"

Options is cli.Cli {
  folder as "FOLDER",
  plates as "--plates N",
  shards as "--shards N",
  finds as "--finds N",
  paper as "--paper",
  seed as "--seed N"
}

// A run saves one puzzle, in the folder that was named, and only replaces another if it was asked
// to.
claim never uses files except [folders.save, folders.top_up]

claim before folders.save(folder, _, may_replace) {
  not folders.save called and any cli.read<Options>(_, _, _, _, _) returned options {
    folder == options.folder.path() and may_replace == options.replace and not options.top_up
  }
}

claim before folders.top_up(folder, _, _) {
  not folders.top_up called and any cli.read<Options>(_, _, _, _, _) returned options {
    folder == options.folder.path() and options.top_up
  }
}

fn Options.recipe(self, seed: Int) -> Recipe {
  Recipe {
    seed,
    plates: @plates,
    shards: @shards,
    finds: @finds,
    one_glaze: @one_glaze,
    paper: @paper,
  }
}

// Returns the names of the pages that it saved.
fn save_pages(options: Options, recipe: Recipe) -> List<Text> {
  var rng = random.new(recipe.seed)
  puzzle = puzzles.make(edit rng, recipe.plates, recipe.shards, recipe.finds)
  painted = paintings.choose(edit rng, recipe.plates, recipe.one_glaze)
  printout = pages.draw(rng, puzzle, painted, recipe)
  if options.top_up {
    // The folder's pages may be on the other paper, and only packing the shards for it tells how
    // many sheets that takes. Both papers start from the same state of `rng`, as their own runs do.
    on_other_paper =
      pages.draw(rng, puzzle, painted, Recipe { ..recipe, paper: recipe.paper.other() })
    return folders.top_up(options.folder.path(), printout, on_other_paper)
  }

  folders.save(options.folder.path(), printout.pages, options.replace)
  printout.pages.map(page => page.name)
}

fn main() -> u8 {
  options = cli.read<Options>("broken-plates") catch e { return cli.report(e) }
  seed = options.seed else Random.below(1_000_000)  // Six digits are easy to copy from a page.
  recipe = options.recipe(seed)
  saved = save_pages(options, recipe) catch e {
    return match e {
      puzzles.NoRoom(_) => {
        io.report(1, "broken-plates: the cracks wouldn't fit with --seed {seed}, so try another")
      }
      folders.InUse(_) => {
        io.report(1, "broken-plates: {options.folder} already has a puzzle (see --replace)")
      }
      folders.NotAPage(file) => {
        io.report(
          1,
          "broken-plates: {file.name} in {options.folder} isn't from a puzzle, so move it or choose another folder",
        )
      }
      folders.Misnamed(file) => {
        io.report(
          1,
          "broken-plates: {file.name} in {options.folder} has the heading of {file.true_name}, so rename it or move it",
        )
      }
      folders.OtherPuzzle(file) => {
        io.report(
          1,
          "broken-plates: {file.name} in {options.folder} may be from another puzzle, since its footer doesn't have this one's options and code",
        )
      }
      folders.OtherPaper(file) => {
        io.report(
          1,
          "broken-plates: {file.name} in {options.folder} was made with --paper {options.paper.other().name}, and sheets for two papers don't go together",
        )
      }
      io.Error(reason) => io.report(1, "broken-plates: {reason}")
    }
  }

  Console.print(recipe.made_with())
  for name in saved { Console.print(name) }
  0
}
