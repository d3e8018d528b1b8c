// calframes [--rules FILE] [--out DIR] [--max-lost N] [--prefer ID]... IMAGE...
//
// Downloads the calibration frames that science images need. ARCHIVE_URL and LOG_URL say where the
// archive and the engineering log are.
import cli
import error
import io
import settings
import system
import web { Http }
import ./archive { Archive, ArchiveError, DownloadError }
import ./collector
import ./engineering_log { EngineeringLog, LogError }
import ./exposures { Id }
import ./finder { ConflictingRecords, Finder }
import ./rate_limits
import ./recheck { LateChange }
import ./rulebook { Rulebook }
import ./store { NameClash, Store, StoreError, TooManyLost }
import ./tree

// Downloads the calibration frames that science images need. Set ARCHIVE_URL and LOG_URL first.
data Options {
  images: Images,  // the archive's identifiers of the images
  rules: cli.File?,  // the observatory's matching rules (rules.json by default)
  out: cli.File?,  // the folder for the frames (calibrations by default)
  max_lost: Limit = Limit { count: 20 },  // how many frames may be gone or damaged
  prefer: List<Id>,  // use this frame ahead of nearer ones, from any date, but not across a change
}

type Images = List<Id> where it.size > 0

// The value of --max-lost.
data Limit { count: Int } where count >= 0

Limit is Shown {
  fn text(self) -> Text { "{@count}" }
}

Limit is FromText {
  misfit = "must be a whole number from 0 up"

  fn read(text: Str) -> Limit? {
    if text.is_empty() or not text.bytes.all(b => b.is_digit()) { return none }

    // A number that's too large for an Int acts just as the largest does, since no run gets there.
    Limit { count: text.to_int() else Int.max_value() }
  }
}

Options is cli.Cli {
  images as "IMAGE",
  rules as "--rules FILE",
  out as "--out DIR",
  max_lost as "--max-lost N",
  prefer as "--prefer ID"
}

// Only the store writes or removes files.
claim never uses files except [files.read, Store.open, Store.fetch, Store.ignores_case]

// Something that the user gave is wrong, and no server has been called.
data BadSetup { message: Text }

fn read_rules(path: Path) -> Rulebook {
  source = io.read(path) catch e { fail BadSetup { message: "can't read the rules: {e}" } }
  rulebook.parse(source) catch e {
    fail BadSetup { message: "the rules are wrong: {e.message()}" }
  }
}

fn connect(rules: Rulebook) -> (Archive, EngineeringLog) {
  archive_url = settings.url("ARCHIVE_URL") else fail error.other("ARCHIVE_URL isn't set")
  log_url = settings.url("LOG_URL") else fail error.other("LOG_URL isn't set")
  (archive.at(archive_url), engineering_log.at(log_url, rules))
}

// Returns whether every image is complete.
fn run(options: Options) -> Bool {
  // **There's no tree after a server has failed.**
  claim before tree.draw(_) { collector.has_no_failure() }

  // **Nor is there one until its plan has been checked against the log again.**
  claim before tree.draw(collection) {
    any recheck.confirm(plan, _) returned _ { identical(plan, collection.plan) }
  }

  // **Nor if more frames were lost than the user allows.**
  claim before tree.draw(collection) { collection.tally.lost.size <= options.max_lost.count }

  // **Every set goes by the user's preferences.**
  claim before tree.draw(collection) {
    any Finder.new(_, _, ids) returned made {
      ids == options.prefer and collection.plan.was_chosen_with(made.preferred)
    }
  }

  // **Each preferred frame is in a set or is listed as unused, and never both.**
  claim before tree.draw(collection) {
    every id in options.prefer {
      collection.plan.has_in_a_set(id) != collection.unused.has(id)
    }
  }

  // **It only reports success if every image that was named is complete.**
  claim if succeeds and result {
    any collector.collect returned collection {
      every id in options.images { collection.plan.is_complete(id) }
    }
  }

  rules = read_rules(options.rules?.path() else "rules.json")
  (source, log) = connect(rules) catch e { fail BadSetup { message: "{e}" } }
  store = Store.open(options.out?.path() else "calibrations", source, options.max_lost.count)
  finder = Finder.new(source, log, options.prefer)
  collection = collector.collect(options.images, rules, finder, store)
  io.write_stdout(tree.draw(collection))
  collection.count_incomplete() == 0
}

fn report(exit_code: u8, message: Str) -> u8 {
  io.report(exit_code, "calframes: {system.unquoted_line(message)}")
}

fn main() -> u8 {
  claim if run called { (result == 0) == (run returned true) } else { cli.read failed _ }

  options = cli.read<Options>("calframes") catch e { return cli.report(e) }
  is_complete = with Http = rate_limits.Waiting {} { run(options) } catch failure {
    return match failure {
      BadSetup(e) => report(2, e.message)
      ArchiveError(e) => report(3, "can't ask the archive: {e.reason.operator_message()}")
      LogError(e) => report(3, "can't ask the engineering log: {e.reason.operator_message()}")
      ConflictingRecords(e) => report(3, "the archive gave two different records for {e.id}")
      LateChange(e) => report(
        3,
        "{e.change.id} was logged during this run, and comes between {e.target} and {e.frame}",
      )
      DownloadError(e) => report(3, "can't download {e.id}: {e.reason.operator_message()}")
      TooManyLost(e) => report(
        3,
        "too many frames are gone or damaged (--max-lost is {e.max_lost}), "
          + "so the archive's downloads may be down",
      )
      StoreError(e) => report(3, "can't use the folder: {e.reason}")
      NameClash(e) => report(3, "can't save {e.name} beside {e.taken}, on a disk that ignores case")
      io.Error(e) => report(3, "can't print the tree: {e}")
    }
  }

  if is_complete { 0 } else { 1 }
}
