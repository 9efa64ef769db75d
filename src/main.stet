// twins watch FOLDER_A FOLDER_B STORE
// twins report STORE
import cli
import io
import system
import ./report
import ./session
import ./store { Store }

// Finds where two builds of one package diverge.
type Twins =
  // capture until Ctrl-C, then report
  | watch(folder_a: cli.File, folder_b: cli.File, store: cli.File)
  | report(store: cli.File)  // print the report of an earlier watch

Twins is cli.Cli

const trouble: u8 = 2

fn print_report(saved: Store) -> u8 {
  made =
    report.compare(saved.load(:a), saved.load(:b), (side, capture) => saved.contents(side, capture))
  io.with_stdout(add => add(made.text))
  made.verdict.exit_code
}

fn run(command: Twins) -> u8 {
  // It prints the report and nothing else, and exits with the code that README.md gives.
  claim if succeeds {
    any report.compare(_, _, _) returned made {
      io.printed() == made.text and match made.verdict {
        :agree => result == 0
        :diverge => result == 1
        :inconclusive => result == 3
      }
    }
  }

  match command {
    :watch(a, b, folder) => {
      saved = Store { top: folder.path() }
      session.watch(a.path(), b.path(), saved)
      print_report(saved)
    }
    :report(folder) => print_report(Store { top: folder.path() })
  }
}

fn main() -> u8 {
  command = cli.read<Twins>("twins") catch e { return cli.report(e) }
  run(command) catch failure {
    message = match failure {
      io.Error(e) => e.unquoted()
      store.Damaged(e) => e.message
      session.Refusal(e) => "{e.message}"
    }

    io.report(trouble, "twins: {system.unquoted_line(message)}")
  }
}
