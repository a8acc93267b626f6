// Reads the command line and the recordings, and prints the report.
import cli
import io
import system
import ./channel { Channel }
import ./comparison
import ./filing { Recordings }
import ./input { Input, Inputs, PieceFiles, Refusal }
import ./recording
import ./report
import ./screening { Choices, Screened }
import ./survey { Hertz, Survey }

// Compares a tower's sway before and after an earthquake. It can't tell that a building is safe.
data Options {
  max_hz: Hertz?,  // the fastest sway to look for (100 / the top floor, and at most 5, by default)
  ignore: List<ChannelName>,  // leave out this channel
  command: Command,
}

type Command =
  | patterns(file: cli.File)                  // list the sway patterns in one recording
  | compare(before: List<cli.File>, Compare)  // compare with three or more earlier recordings

data Compare {
  after: PieceFiles,  // the recording from after the earthquake, or each of its pieces in order
  quake: List<Time>,  // refuse a recording that's on the wrong side of this time
  core: Bool,         // the tower has a stiff core, so name no floors
  keep: List<Text>,   // never set this channel aside
}

type ChannelName = Text where Channel.parse(it) is not none, "must be a channel, such as 12x"

type Time = Text
  where recording.parse_time(it) is not none,
    "must be seconds from 1970 UTC, or be written like 2027-01-09T02:00:00Z"

Options is cli.Cli {
  max_hz as "--max-hz HZ", ignore as "--ignore CHANNEL", command as "COMMAND"
}

Compare is cli.Cli {
  after as "--after FILE", quake as "--quake TIME", keep as "--keep CHANNEL"
}

fn channels_of(names: [Text]) -> List<Channel> { names.filter_map(name => Channel.parse(name)) }

// Stops at one that can't be read, since the next may be a pipe that's never written to.
fn open_all(before: [cli.File], after: PieceFiles, is_needed: fn(Channel) -> Bool) -> Inputs {
  var inputs = Inputs { earlier: [], later: Input.open(after, is_needed) }
  if not inputs.later.is_readable() { return inputs }
  for file in before {
    inputs.earlier.push(Input.open([file], is_needed))
    if inputs.earlier.last() is some(last) and not last.is_readable() { break }
  }

  inputs
}

// A slip such as 12X for 12x would leave a broken channel in.
fn check_names(option: Str, names: [Text], inputs: [Input]) {
  if not inputs.all(it => it.is_readable()) { return }
  found = input.channels_in(inputs)
  for name in names {
    if not found.any(channel => Channel.parse(name) == channel) {
      fail Refusal { message: "{option} {name}: no recording has that channel" }
    }
  }
}

fn survey_file(file: cli.File, options: Options) -> Survey {
  ignored = channels_of(options.ignore)
  opened = Input.open([file], channel => not ignored.has(channel))
  with_ignore_checked(options, [opened], () => opened.survey(ignored, options.max_hz))
}

fn compare_files(before: [cli.File], compare: Compare, options: Options) -> Text {
  choices = Choices {
    ignored: channels_of(options.ignore),
    kept: channels_of(compare.keep),
    max_hz: options.max_hz,
  }

  for name in compare.keep {
    if Channel.parse(name) is some(channel) and choices.ignored.has(channel) {
      fail Refusal { message: "--keep {name}: that channel is also ignored" }
    }
  }

  // Until all of the files have been read, any other channel may still be set aside.
  inputs = open_all(before, compare.after, channel => choices.kept.has(channel))
  check_names("--keep", compare.keep, inputs.all())
  Screened { surveys, faults } =
    with_ignore_checked(options, inputs.all(), () => screening.screen(inputs, choices))
  left_out = choices.ignored + faults.map(it => it.channel)
  given = Recordings {
    earlier: surveys.earlier,
    later: surveys.later,
    quakes: compare.quake.map(time => recording.parse_time(time) else panic("a Time is one")),
    suspect_pieces: input.survey_suspect_pieces(inputs, left_out, options.max_hz),
  }

  compared = comparison.compare(given) catch e { fail Refusal { message: "{e}" } }
  report.of_comparison(compared, given, compare.core, faults)
}

// A slip in --ignore may be why a file can't be used, so without a pipe it's looked for first.
fn with_ignore_checked<T>(
  options: Options,
  inputs: [Input],
  read_all: fn() -> T fails Refusal,
) -> T {
  if inputs.all(it => it.is_on_disk()) { check_names("--ignore", options.ignore, inputs) }
  found = read_all()
  check_names("--ignore", options.ignore, inputs)
  found
}

fn run(options: Options) -> Text {
  match options.command {
    :patterns(file) => report.of_survey(survey_file(file, options))
    :compare(before, compare) => compare_files(before, compare, options)
  }
}

fn main() -> u8 {
  options = cli.read<Options>("sway") catch e { return cli.report(e) }
  text = run(options) catch refusal {
    return io.report(2, "sway: {system.unquoted_line(refusal.message)}")
  }

  io.write_stdout(text) catch e { return io.report(3, "sway: the report is incomplete: {e}") }
  0
}
