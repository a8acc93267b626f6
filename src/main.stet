// Reads the command line and the recordings, and prints the report.
import cli
import io
import system
import ./channel { Channel }
import ./comparison
import ./crew
import ./recording
import ./report
import ./source { Source }
import ./survey { Hertz, Survey }

// Compares a tower's sway before and after an earthquake. It can't tell that a building is safe.
data Options {
  max_hz: Hertz?,  // the fastest sway to look for (100 / the top floor, and at most 5, by default)
  ignore: List<ChannelName>,  // leave out this channel
  command: Command,
}

type Command =
  | patterns(file: cli.File)                  // list the sway patterns in one recording
  | compare(before: List<cli.File>, Compare)  // compare with three or more earlier recordings

data Compare {
  after: cli.File,  // the recording from after the earthquake
  quake: Time?,     // refuse a recording that's on the wrong side of this time
  core: Bool,       // the tower has a stiff core, so name no floors
}

type ChannelName = Text where Channel.parse(it) is not none, "must be a channel, such as 12x"

type Time = Text
  where recording.parse_time(it) is not none,
    "must be seconds from 1970 UTC, or be written like 2027-01-09T02:00:00Z"

Options is cli.Cli {
  max_hz as "--max-hz HZ", ignore as "--ignore CHANNEL", command as "COMMAND"
}

Compare is cli.Cli { after as "--after FILE", quake as "--quake TIME" }

// Why there's no report, in the user's words.
data Refusal { message: Text }

// At most this many files are open at once.
const open_files = 64

fn open(file: cli.File, options: Options) -> Source {
  ignored = options.ignore.filter_map(name => Channel.parse(name))
  Source.open(file.text(), file.path(), ignored, options.max_hz)
}

fn survey_in_order(file: cli.File, options: Options) -> Survey {
  open(file, options).survey() catch failure {
    fail Refusal {
      message: if failure is io.Error(e) { "{e.unquoted()}" } else { "{file.text()}: {failure}" },
    }
  }
}

// Opens the first files, up to one that's refused or that can only be read once.
fn open_ahead(files: [cli.File], options: Options) -> List<Source> {
  var sources = List<Source>()
  for file in files.first_items(open_files) {
    {
      if io.stat(file.path())?.kind != :file { return sources }
      sources.push(open(file, options))
    } catch _ {
      return sources
    }
  }

  sources
}

// Returns none if a header is refused, or a file can only be read once.
fn channels_ahead(files: [cli.File]) -> List<Channel>? {
  var channels = List<Channel>()
  for file in files {
    {
      if io.stat(file.path())?.kind != :file { return none }
      channels.append(source.channels_in(file.path()))
    } catch _ {
      return none
    }
  }

  channels
}

// A slip such as 12X for 12x would leave a broken channel in.
fn check_ignored(names: [ChannelName], found: [Channel]) {
  for name in names {
    if not found.any(channel => Channel.parse(name) == channel) {
      fail Refusal { message: "--ignore {name}: no recording has that channel" }
    }
  }
}

// The first file that can't be used is the one that's refused. A slip in --ignore may be why it
// can't, so that's looked for first. A pipe's channels aren't known until it's been surveyed.
fn survey_files(files: [cli.File], options: Options) -> List<Survey> {
  if not options.ignore.is_empty() and channels_ahead(files) is some(channels) {
    check_ignored(options.ignore, channels)
  }

  var surveys = List<Survey>()
  while surveys.size < files.size {
    rest = files[surveys.size..]
    found = crew.survey_all(open_ahead(rest, options))
    if found.is_empty() { surveys.push(survey_in_order(rest[0], options)) }
    for i, it in found { surveys.push(it else survey_in_order(rest[i], options)) }
  }

  check_ignored(options.ignore, surveys.flat_map(it => copy it.left_out))
  surveys
}

fn run(options: Options) -> Text {
  match options.command {
    :patterns(file) => report.of_survey(survey_files([file], options)[0])
    :compare(before, compare) => {
      surveys = survey_files([compare.after] + before, options)
      (later, earlier) = (surveys[0], surveys[1..])
      quake = compare.quake.map(time => recording.parse_time(time) else panic("a Time is one"))
      compared = comparison.compare(earlier, later, quake) catch e {
        fail Refusal { message: "{e}" }
      }

      report.of_comparison(compared, earlier, later, quake, compare.core)
    }
  }
}

fn main() -> u8 {
  options = cli.read<Options>("sway") catch e { return cli.report(e) }
  text = run(options) catch refusal {
    return io.report(2, "sway: {system.unquoted_line(refusal.message)}")
  }

  io.write_stdout(text) catch e { return io.report(3, "sway: the report is incomplete: {e}") }
  0
}
