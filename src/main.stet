// Reads the command line and the recordings, and prints the report.
import cli
import io
import system
import ./channel { Channel }
import ./comparison
import ./report
import ./source { Source }
import ./survey { Hertz, Survey }

// Compares a tower's sway before and after an earthquake. It can't tell that a building is safe.
data Options {
  max_hz: Hertz?,  // the fastest sway to look for (100 / the top floor, and at most 5, by default)
  ignore: List<ChannelName>,  // leave out this channel
  command: Command,
}

type Command =
  | patterns(file: cli.File)                  // list the sway patterns in one recording
  | compare(before: List<cli.File>, Compare)  // compare with three or more earlier recordings

data Compare {
  after: cli.File,  // the recording from after the earthquake
}

type ChannelName = Text where Channel.parse(it) is not none, "must be a channel, such as 12x"

Options is cli.Cli {
  max_hz as "--max-hz HZ", ignore as "--ignore CHANNEL", command as "COMMAND"
}

Compare is cli.Cli { after as "--after FILE" }

// Why there's no report, in the user's words.
data Refusal { message: Text }

fn survey_file(file: cli.File, options: Options) -> Survey {
  ignored = options.ignore.filter_map(name => Channel.parse(name))
  Source.open(file.path(), ignored, options.max_hz).survey(file.text()) catch failure {
    fail Refusal {
      message: if failure is io.Error(e) { "{e.unquoted()}" } else { "{file.text()}: {failure}" },
    }
  }
}

fn run(options: Options) -> Text {
  match options.command {
    :patterns(file) => report.of_survey(survey_file(file, options))
    :compare(before, compare) => {
      later = survey_file(compare.after, options)
      earlier = before.map(file => survey_file(file, options))
      compared = comparison.compare(earlier, later) catch e { fail Refusal { message: "{e}" } }
      report.of_comparison(compared, earlier, later)
    }
  }
}

fn main() -> u8 {
  options = cli.read<Options>("sway") catch e { return cli.report(e) }
  text = run(options) catch refusal {
    return io.report(2, "sway: {system.unquoted_line(refusal.message)}")
  }

  io.write_stdout(text) catch e { return io.report(3, "sway: the report is incomplete: {e}") }
  0
}
