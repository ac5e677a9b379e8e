// The command line. Only this module and the store touch the outside world.
import cli
import io
import system
import zone
import ./calendar { Date }
import ./farm { Farm }
import ./intake { Sheet }
import ./listings
import ./outlook { Outlook }
import ./records { Records }
import ./report
import ./scope { Scope, UnknownVariety }
import ./store { Saved }
import ./warnings

// Forecasts rose harvests from greenhouse warmth.
data Options {
  farm: cli.File?,  // the folder that the records are saved in (default: farm)
  today: Date?,     // act as if today were this date
  command: Command,
}

type Command =
  | update(sheets: List<cli.File>, OutlookOptions)  // save CSV sheets, and print the outlook
  | outlook(OutlookOptions)                         // print the outlook, and save nothing
  | batches(BatchOptions)                           // list the batches that are growing
  | varieties                                       // list each variety's warmth and loss

type Weeks = Int where 1 <= it <= 52  // The forecast looks a year ahead.

data OutlookOptions {
  weeks: Weeks = 2,  // how many weeks of expected stems to print
  variety: Text?,    // show just this variety
}

data BatchOptions {
  all: Bool,       // list the finished batches too
  variety: Text?,  // list just this variety's batches
}

Options is cli.Cli {
  farm as "--farm FOLDER", today as "--today DATE", command as "COMMAND"
}

OutlookOptions is cli.Cli { variety as "--variety NAME" }
BatchOptions is cli.Cli { variety as "--variety NAME" }

type Problem { message: Text }

fn main() -> u8 {
  options = cli.read<Options>("roses") catch e { return cli.report(e) }
  run(options) catch failure {
    message: Text = match failure {
      intake.Refusal(e) => "{e.place}: {e.reason}"
      farm.Conflict(e) => e.message
      store.Damaged(e) => e.message
      UnknownVariety(e) => "--variety: {e.name} isn't among the varieties"
      Problem(e) => e.message
      io.Error(e) => "{e}"
      zone.UnknownZone(e) => "{e}"
    }

    return io.report(1, "roses: {system.unquoted_line(message)}")
  }

  0
}

fn run(options: Options) {
  folder: Path = options.farm?.path() else "farm"
  today = options.today else local_date()
  match options.command {
    :update(files, view) => update(folder, files.map(file => read_sheet(file)), today, view)
    :outlook(view) => {
      saved = existing(folder, view.variety)
      scope = Scope.named(view.variety, saved.records)
      state = Farm.new(saved.records, today)
      io.write_stdout(report.text(state, Outlook.new(state), saved.warned, view.weeks, scope))
    }
    :batches(batches) => {
      saved = existing(folder, batches.variety)
      scope = Scope.named(batches.variety, saved.records)
      io.write_stdout(listings.batches(Farm.new(saved.records, today), batches.all, scope))
    }
    :varieties => io.write_stdout(listings.varieties(Farm.new(existing(folder).records, today)))
  }
}

fn update(folder: Path, given: [Sheet], today: Date, view: OutlookOptions) {
  // Saving marks the warnings as given, so they have to be printed first.
  claim before store.save(_, _) { io.write_stdout returned _ }

  // Records that conflict are never saved.
  claim before store.save(_, kept) { Farm.new(records: kept.records) returned _ }

  // What's remembered is the shortfalls of the records that are saved with it, as far as the
  // report showed them, in one write.
  claim store.save.calls.size <= 1
  claim before store.save(_, kept) {
    any report.text(_, _, warned, _, shown) returned _ {
      kept.warned
        == warnings.to_remember(Outlook.new(Farm.new(kept.records, today)).covers, warned, shown)
    }
  }

  // Nothing is hidden unless a variety was asked for.
  claim before report.text(_, _, _, _, shown) { (shown is :whole_farm) == (view.variety is none) }

  // Nothing is printed or saved of a new farm that has no variety, and so can have no shipments.
  claim before Farm.new(entered, _) {
    store.load returned some(_) or not entered.varieties.is_empty()
  }

  // With nothing to start a farm from, don't make its folder.
  if given.is_empty() and not store.exists(folder) { fail no_farm(view.variety) }

  _lock = store.lock(folder)
  loaded = store.load(folder)
  is_new = loaded is none
  var saved = loaded else Saved { records: Records {} }
  receipt = intake.enter_sheets(edit saved.records, given, today)

  // In the wrong folder, a day's temperatures would otherwise start a farm that has no threats.
  if is_new and saved.records.varieties.is_empty() { fail no_farm(view.variety) }

  scope = Scope.named(view.variety, saved.records)
  state = Farm.new(saved.records, today)
  ahead = Outlook.new(state)
  io.write_stdout(report.text(state, ahead, saved.warned, view.weeks, scope))
  saved.warned = warnings.to_remember(ahead.covers, saved.warned, scope)
  store.save(folder, saved)
  io.write_stdout("\n{receipt}\n")
}

fn existing(folder: Path, variety: Text? = none) -> Saved {
  store.load(folder) else fail no_farm(variety)
}

fn no_farm(variety: Text?) -> Problem {
  unknown = variety.map(name => ", so {name} isn't known") else ""
  Problem {
    message: "no farm is saved here{unknown}; start one by an update with a sheet of varieties",
  }
}

fn read_sheet(file: cli.File) -> Sheet {
  Sheet { name: file.text(), text: io.read_text(file.path()) }
}

fn local_date() -> Date {
  date = zone.local(system.time_zone()).to_local(Clock.now()).date
  Date.of(date) else fail Problem { message: "the clock says {date}; give the date with --today" }
}
