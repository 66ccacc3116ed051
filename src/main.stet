// repair-ticket: reads the command line and the shop's list, and prints the answer or what's wrong.
import cli
import io
import printf
import ./catalog { Catalog }

// Turns shoe repairs into a ticket code, and a ticket code back into repairs.
data Options {
  repairs: cli.File?,  // the shop's list of repairs (default: repairs.txt)
  command: Command,
}

type Command =
  | list  // show the shop's repairs

Options is cli.Cli { repairs as "-f --repairs FILE", command as "COMMAND" }

// Why a run ended without an answer.
data Failure { exit_code: u8, message: Text }

const bad_setup_code: u8 = 2
const lost_output_code: u8 = 3

fn load_catalog(file: cli.File?) -> Catalog {
  path: Path = if file is some(named) { named.path() } else { "repairs.txt" }
  text = io.read_text(path) catch e {
    message = "can't read the list of repairs: {e.unquoted()}"
    fail Failure { exit_code: bad_setup_code, message }
  }

  catalog.parse(text) catch invalid {
    message = match invalid {
      :bad_line(number, problem) => "line {number} of the list of repairs: {problem.message}"
      :no_repairs => "the list of repairs is empty"
    }

    fail Failure { exit_code: bad_setup_code, message }
  }
}

fn run(options: Options) {
  shop = load_catalog(options.repairs)
  answer = match options.command {
    :list => shop.listing()
  }

  io.write_stdout(answer) catch e {
    fail Failure {
      exit_code: lost_output_code,
      message: "the output is incomplete: {e.unquoted()}",
    }
  }
}

fn main() -> u8 {
  options = cli.read<Options>("repair-ticket") catch e { return cli.report(e) }
  run(options) catch failure {
    io.print_error("repair-ticket: {printf.replace_control_chars(failure.message)}")
    return failure.exit_code
  }

  0
}
