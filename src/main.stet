// The command. It only reads the files and prints the report, and the other modules are the
// library.
import cli
import io
import system
import ./assessment { assess }
import ./campaign { Campaign, all_found_in }
import ./inputs { Channel, Criteria, MaxGap, Run, SampleCount }
import ./reading
import ./report
import ./sheet

// Marks each planned wind tunnel point accepted, doubtful or missing, and lists those to repeat.
// Exits with 0 if there are none, 1 if there are some, and 2 if the input can't be used.
data Options {
  channels: cli.File,             // CSV of the instruments, with their ranges and limits
  plan: cli.File,                 // CSV of the planned points
  zeros: cli.File,                // CSV of the wind-off readings
  required_samples: SampleCount,  // how many samples a steady stretch needs
  max_gap: MaxGap,                // the most seconds between two samples of a stretch
  samples: SampleFiles,           // CSV of the recorded samples, in any order of files
}

type SampleFiles = List<cli.File> where it.size > 0

Options is cli.Cli {
  required_samples as "--required-samples N"
  max_gap as "--max-gap SECONDS"
  samples as "SAMPLES"
}

data BadFile { file: Text, problem: sheet.Error }

fn read_file<T: Owned>(file: cli.File, parse: fn(Str) -> T fails sheet.Error) -> T {
  text = io.read_text(file.path())
  parse(text) catch problem { fail BadFile { file: file.text(), problem } }
}

fn read_samples(files: [cli.File], channels: [Channel]) -> List<Run> {
  claim if succeeds { reading.read_runs.calls.size == files.size }
  claim if reading.read_runs failed _ { fails }  // A spoiled file is never skipped.
  claim if succeeds {
    every reading.read_runs(_, _) returned found {
      every run in found { result.has(run) }
    }
  }

  var runs = List<Run>()
  for file in files {
    runs.append(read_file(file, text => reading.read_runs(text, channels)))
  }

  runs
}

fn load(options: Options) -> Campaign {
  claim if succeeds {
    result.criteria.required_samples == options.required_samples
      and result.criteria.max_gap == options.max_gap
  }

  // The campaign has all that `reading` found.
  claim if succeeds {
    any reading.read_channels(_) returned found { result.channels == found }
  }

  claim if succeeds {
    any reading.read_plan(_, _) returned found {
      result.plan == found.points and result.unused_columns == found.unused_columns
    }
  }

  claim if succeeds {
    any reading.read_zeros(_, _) returned found { is_permutation(result.zeros, found) }
  }

  claim if succeeds {
    any read_samples(files, _) returned found {
      files == options.samples
        and all_found_in(found, result.runs)
        and all_found_in(result.runs, found)
    }
  }

  channels = read_file(options.channels, reading.read_channels)
  plan = read_file(options.plan, text => reading.read_plan(text, channels))
  zeros = read_file(options.zeros, text => reading.read_zeros(text, channels))
  runs = read_samples(options.samples, channels)
  criteria = Criteria { required_samples: options.required_samples, max_gap: options.max_gap }
  Campaign.new(criteria, channels, plan, runs, zeros)
}

fn main() -> u8 {
  // What's judged is what the command line names.
  claim before load(given) {
    any cli.read<Options>(_, _, _, _, _) returned parsed { given == parsed }
  }

  claim before assess(judged) {
    any load(_) returned made { judged == made }
  }

  // It never ends early, unless the command line or the input can't be used, or asks for help.
  claim cli.read<Options> called
  claim after cli.read<Options>(_, _, _, _, _) returned _ { load called }
  claim after load(_) returned _ { assess called }
  claim if load failed _ { result == 2 and io.write_stdout never called }

  // Once the whole report is out, the exit code is 0 just when every point was accepted.
  claim every assess(judged) returned outcome {
    if io.write_stdout failed _ {
      result == 3
    } else {
      io.printed() == report.text(judged, outcome).bytes
        and result == if outcome.verdicts.all(verdict => verdict is :accepted(_)) { 0 } else { 1 }
    }
  }

  // Otherwise a second --zeros or --plan would silently take the place of the first.
  options = cli.read<Options>("tunnel", reject_repeats: true) catch e { return cli.report(e) }
  loaded = load(options) catch e {
    message = match e {
      io.Error(failure) => "{failure.unquoted()}"
      BadFile(bad) => "{bad.file}: {bad.problem.text()}"
      campaign.Problem(problem) => problem.text()
    }

    return io.report(2, "tunnel: {system.unquoted_line(message)}")
  }

  assessed = assess(loaded)
  io.write_stdout(report.text(loaded, assessed)) catch e {
    return io.report(3, "tunnel: the report is incomplete: {e}")
  }

  if assessed.to_repeat.is_empty() { 0 } else { 1 }
}
