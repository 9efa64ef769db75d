// twins watch FOLDER_A FOLDER_B STORE [OPTION]...
// twins report STORE [OPTION]...
import cli
import io
import system
import ./alias { Alias }
import ./arguments
import ./noise { Noise, Rule }
import ./report
import ./session
import ./store { Store }

// Finds where two builds of one package diverge.
type Twins =
  // capture until Ctrl-C, then report
  | watch(folder_a: cli.File, folder_b: cli.File, store: cli.File, Options)
  | report(store: cli.File, Options)  // print the report of an earlier watch

data Options {
  given: List<Option>,
  aliases: List<cli.AnyText>,  // take PATH in a file for another name of a work folder
}

type Option =
  | ignore(cli.AnyText)    // leave out each file that matches
  | only(cli.AnyText)      // leave out each file that matches no --only
  | expected(cli.AnyText)  // expect dates, paths or order to differ in files that match

Twins is cli.Cli
Options is cli.Cli { aliases as "--alias PATH" }

Option is cli.Cli {
  ignore as "--ignore PATTERN", only as "--only PATTERN", expected as "--expect KIND:PATTERN"
}

const trouble: u8 = 2

fn Options.noise(self) -> Noise {
  rules = @given.map(option => {
    match option {
      :ignore(value) => Rule.ignore(value.text())
      :only(value) => Rule.only(value.text())
      :expected(value) => Rule.expected(value.text())
    }
  })

  Noise { rules }
}

fn Options.parsed_aliases(self) -> List<Alias> { @aliases.map(value => Alias.parse(value.text())) }

fn print_report(saved: Store, noise: Noise, aliases: [Alias]) -> u8 {
  made = report.compare(
    saved.load(:a),
    saved.load(:b),
    noise,
    aliases,
    (side, capture) => saved.contents(side, capture),
  )
  io.with_stdout(add => add(made.text))
  made.verdict.exit_code
}

fn run(command: Twins) -> u8 {
  // It prints the report and nothing else, and exits with the code that README.md gives.
  claim if succeeds {
    any report.compare(_, _, _, _, _) returned made {
      io.printed() == made.text and match made.verdict {
        :agree => result == 0
        :diverge => result == 1
        :inconclusive => result == 3
      }
    }
  }

  match command {
    :watch(a, b, folder, options) => {
      given = options.noise()  // A bad option is refused before there's a store.
      aliases = options.parsed_aliases()
      saved = Store { top: folder.path() }
      session.watch(a.path(), b.path(), saved)
      print_report(saved, given, aliases)
    }
    :report(folder, options) =>
      print_report(Store { top: folder.path() }, options.noise(), options.parsed_aliases())
  }
}

fn main() -> u8 {
  command = cli.read<Twins>("twins") catch e { return cli.report(e) }
  run(command) catch failure {
    message = match failure {
      io.Error(e) => e.unquoted()
      arguments.BadOption(e) => e.message
      store.Damaged(e) => e.message
      session.Refusal(e) => "{e.message}"
    }

    io.report(trouble, "twins: {system.unquoted_line(message)}")
  }
}
