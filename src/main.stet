// fires [--district FILE] [--data FOLDER] COMMAND
//
// FINE_URL and COARSE_URL say where the two satellite services are.
import cli
import error
import io
import settings
import system
import tasks
import ./district { District }
import ./feeds
import ./ledger
import ./listing
import ./picture { Picture }
import ./radio_name
import ./record { Record }
import ./record_file
import ./report
import ./villages

// What's saved has every detection, name and merger of the record that it replaces.
claim before save(_, saved) {
  last load returned found and ledger.continues(found.book, saved.book)
}

claim never uses files except [files.read, lock, save]

// Groups satellite hot spots into fires, and reports on those around a district.
data Options {
  district: cli.File?,  // the area, villages and industrial sites (default district.json)
  data: cli.File?,      // the folder that keeps the record between runs (default data)
  command: Command,
}

type Command =
  | update  // fetch what's new from FINE_URL and COARSE_URL, and print the report
  | report(Report)  // print the report from the saved record
  | villages  // say which villages are threatened, from the saved record
  | show(name: Text)  // print a fire's record and detections, by any name that it has had
  | name(fire: Text, name: Text)  // call a fire what the radio calls it
  | aside  // list what was set aside, and why

data Report is cli.Cli {
  all: Bool,  // also list the fires that ended more than 3 days ago, or are no longer watched
}

Options is cli.Cli {
  district as "--district FILE", data as "--data FOLDER", command as "COMMAND"
}

// The ways that a run can fail. Each one holds the message for the user.
type Failure =
  | incomplete(Text)
  | bad_setting(Text)
  | no_such_fire(Text)
  | bad_name(Text)
  | bad_record(Text)
  | output_lost(Text)

table exit_code(failure: Failure) -> u8 {
  :incomplete(_)   => 1
  :bad_setting(_)  => 2
  :no_such_fire(_) => 2
  :bad_name(_)     => 2
  :bad_record(_)   => 3
  :output_lost(_)  => 4
}

// Waits for any other run that changes the record to finish.
fn lock(folder: Path) -> io.Lock {
  {
    io.make_folders(folder)
    io.lock("{folder}/")
  } catch e {
    fail Failure.bad_record("can't open the record's folder: {e}")
  }
}

fn load(folder: Path) -> Record {
  // It only starts afresh if there's no file, so one that can't be read is never saved over.
  claim if succeeds {
    (any io.read(_, _) returned contents { record_file.decode(contents) == result })
      or io.read failed io.Error { reason: :missing, .. }
  }

  contents = io.read("{folder}/record") catch e {
    if e.reason is :missing { return Record.new() }
    fail Failure.bad_record("can't read the record: {e}")
  }

  record_file.decode(contents)
    else fail Failure.bad_record("the record is damaged, or is from a newer version")
}

fn save(folder: Path, saved: Record) {
  io.save("{folder}/record", record_file.encode(saved)) catch e {
    fail Failure.bad_record("can't save the record: {e}")
  }
}

fn connect() -> (feeds.Client, feeds.Client) {
  fine = settings.url("FINE_URL") else fail error.bad_request("FINE_URL isn't set")
  coarse = settings.url("COARSE_URL") else fail error.bad_request("COARSE_URL isn't set")
  fine_text = settings.text("FINE_URL") else panic("it's set")
  coarse_text = settings.text("COARSE_URL") else panic("it's set")
  (feeds.client(fine, fine_text), feeds.client(coarse, coarse_text))
}

// Returns the record once it's saved, so that no name is ever printed and then given to another
// fire.
fn update(folder: Path, station: District) -> Record {
  (fine_api, coarse_api) = connect() catch e { fail Failure.bad_setting("{e}") }
  _lock = lock(folder)
  var saved = load(folder)
  area = station.bounds()
  (fine, coarse) = tasks.all(
    () => feeds.fetch(fine_api, :fine, area, saved.cursors(:fine, fine_api.url_hash, area)),
    () => feeds.fetch(coarse_api, :coarse, area, saved.cursors(:coarse, coarse_api.url_hash, area)),
  )
  saved.take_in([fine, coarse], station, Clock.now())
  save(folder, saved)
  saved
}

// Returns what to tell the user, once the name is saved.
fn name_fire(folder: Path, fire: Str, typed: Str) -> Text {
  // Nothing is saved if the name is refused, and otherwise only names change.
  claim before save(_, _) { Record.give_name returned _ }
  claim before save(_, named) {
    last load returned found and record.differ_only_in_names(found, named)
  }

  given = radio_name.parse(typed) catch refusal {
    fail Failure.bad_name("that name can't be used, as {refusal.why}")
  }

  _lock = lock(folder)
  var saved = load(folder)
  number = saved.book.number_named(fire) else fail no_such_fire(fire)
  saved.give_name(number, given) catch taken {
    fail Failure.bad_name(
      "that name can't be used, as it already leads to {ledger.name(taken.fire)}"
    )
  }

  save(folder, saved)
  "{ledger.name(saved.book.leads_to[number])} is now called {given.text}.\n"
}

fn no_such_fire(name: Str) -> Failure { :no_such_fire("no fire is named {name}") }

fn saved_picture(folder: Path, station: District) -> Picture {
  Picture(load(folder), station, Clock.now())
}

fn print(text: Str) {
  io.with_stdout(add => add(text)) catch e {
    fail Failure.output_lost("the output is incomplete: {e}")
  }
}

fn run(options: Options) {
  folder = options.data?.path() else "data"
  station = settings.json_file<District>(options.district?.path() else "district.json") catch e {
    fail Failure.bad_setting("{e}")
  }

  match options.command {
    :update => {
      seen = Picture(update(folder, station), station, Clock.now())
      print(report.morning(seen, in_full: false))
      if seen.saved.contacts.any((_, contact) => contact.problem is not none) {
        fail Failure.incomplete("a service couldn't be read to the end. What did come is saved")
      }
    }
    :report(wanted) => print(report.morning(saved_picture(folder, station), in_full: wanted.all))
    :villages => print(villages.morning(saved_picture(folder, station)))
    :show(name) => {
      text = listing.fire_named(saved_picture(folder, station), name) else fail no_such_fire(name)
      print(text)
    }
    :name(fire, typed) => print(name_fire(folder, fire, typed))
    :aside => print(listing.set_aside(saved_picture(folder, station)))
  }
}

fn main() -> u8 {
  options = cli.read<Options>("fires") catch e { return cli.report(e) }
  run(options) catch failure {
    message = match failure {
      :incomplete(text)
        | :bad_setting(text)
        | :no_such_fire(text)
        | :bad_name(text)
        | :bad_record(text)
        | :output_lost(text) => text
    }

    return io.report(exit_code(failure), "fires: {system.unquoted_line(message)}")
  }

  0
}
