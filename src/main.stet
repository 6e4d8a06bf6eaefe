// who-waits [--branches N] [--first NAME] MINE
//
// Decides where driverless loaders pass each other in single-lane tunnels.
import cli
import io
import json
import system
import ./comparison { Comparison, Rejected }
import ./mine { Mine }
import ./mine_file
import ./old_dispatch { NoRoute }
import ./report

// Apart from --help, all that's ever printed is the report of a Comparison of the mine that was
// read.
claim never uses Stdout except [io.write_stdout, cli.read, cli.report]

claim before io.write_stdout(printed) {
  any report.write(comparison) returned text {
    printed == text.bytes and any mine_file.parse(_) returned mine { comparison.mine == mine }
  }
}

// Plans who waits where in a mine's single-lane tunnels.
data Options {
  mine: cli.File,            // a JSON file of places, sections and loaders
  branches: Size = 200_000,  // stop searching after this many steps
  first: Text?,              // give this loader right of way, but end no later than the old plan
}

Options is cli.Cli {
  mine as "MINE", branches as "--branches N", first as "--first NAME"
}

table Cause   | exit_code: u8 {
  no_plan     | 1
  bad_input   | 2
  lost_output | 3
}

data Failure { cause: Cause, message: Text }

fn read_mine(file: cli.File) -> Mine {
  mine_file.parse(io.read(file.path())) catch e {
    message = match e {
      io.Error(error) => "{error}"
      json.Error(error) => "{file}: {error}"
      mine_file.Mistake(mistake) => "{file}: {mistake.message()}"
    }

    fail Failure { cause: :bad_input, message }
  }
}

fn find_loader(mine: Mine, name: Str) -> Size {
  claim succeeds == mine.loaders.any(loader => loader.name == name)
  claim if succeeds {
    result < mine.loaders.size and mine.loaders[result].name == name
  }

  mine.loaders.find_where(loader => loader.name == name)
    else fail Failure { cause: :bad_input, message: "--first: no loader is named \"{name}\"" }
}

fn run(options: Options) {
  // The loader that goes first in the report is the one that was named, if any.
  claim before report.write(comparison) {
    if options.first is some(name) {
      comparison.first is some(first)
        and first < comparison.mine.loaders.size
        and comparison.mine.loaders[first].name == name
    } else {
      comparison.first is none
    }
  }

  mine = read_mine(options.mine)
  first = options.first.map(name => find_loader(mine, name))
  comparison = Comparison.plan(mine, options.branches, first) catch e {
    message = match e {
      NoRoute(no_route) => report.no_route(mine, no_route)
      Rejected(rejected) => report.rejection(mine, rejected)
    }

    fail Failure { cause: :no_plan, message }
  }

  io.write_stdout(report.write(comparison)) catch e {
    fail Failure { cause: :lost_output, message: "the output is incomplete: {e}" }
  }
}

fn main() -> u8 {
  options = cli.read<Options>("who-waits") catch e { return cli.report(e) }
  run(options) catch failure {
    message = system.unquoted_line(failure.message)
    return io.report(failure.cause.exit_code, "who-waits: {message}")
  }

  0
}
