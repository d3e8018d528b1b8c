// calframes [--rules FILE] IMAGE...
//
// Finds the calibration frames that science images need. ARCHIVE_URL and LOG_URL say where the
// archive and the engineering log are.
import cli
import error
import io
import settings
import system
import ./archive { ArchiveError }
import ./collector
import ./engineering_log { LogError }
import ./exposures { Id }
import ./finder { ConflictingRecords, Finder }
import ./rulebook { Rulebook }
import ./tree

// Finds the calibration frames that science images need. Set ARCHIVE_URL and LOG_URL first.
data Options {
  images: Images,    // the archive's identifiers of the images
  rules: cli.File?,  // the observatory's matching rules (rules.json by default)
}

type Images = List<Id> where it.size > 0

Options is cli.Cli { images as "IMAGE", rules as "--rules FILE" }

// Something that the user gave is wrong, and no server has been called.
data BadSetup { message: Text }

fn read_rules(path: Path) -> Rulebook {
  source = io.read(path) catch e { fail BadSetup { message: "can't read the rules: {e}" } }
  rulebook.parse(source) catch e {
    fail BadSetup { message: "the rules are wrong: {e.message()}" }
  }
}

fn connect() -> Finder {
  archive_url = settings.url("ARCHIVE_URL") else fail error.other("ARCHIVE_URL isn't set")
  log_url = settings.url("LOG_URL") else fail error.other("LOG_URL isn't set")
  Finder.new(archive.at(archive_url), engineering_log.at(log_url))
}

// Returns whether every image is complete.
fn run(options: Options) -> Bool {
  rules = read_rules(options.rules?.path() else "rules.json")
  finder = connect() catch e { fail BadSetup { message: "{e}" } }
  collection = collector.collect(options.images, rules, finder)
  io.write_stdout(tree.draw(collection))
  collection.count_incomplete() == 0
}

fn report(exit_code: u8, message: Str) -> u8 {
  io.report(exit_code, "calframes: {system.unquoted_line(message)}")
}

fn main() -> u8 {
  options = cli.read<Options>("calframes") catch e { return cli.report(e) }
  is_complete = run(options) catch failure {
    return match failure {
      BadSetup(e) => report(2, e.message)
      ArchiveError(e) => report(3, "can't ask the archive: {e.reason.operator_message()}")
      LogError(e) => report(3, "can't ask the engineering log: {e.reason.operator_message()}")
      ConflictingRecords(e) => report(3, "the archive gave two different records for {e.id}")
      io.Error(e) => report(3, "can't print the tree: {e}")
    }
  }

  if is_complete { 0 } else { 1 }
}
