// repair-ticket: reads the command line and the shop's list, and prints the output or what's wrong.
part specs/main, theorems/main, lemmas/main

import cli
import io
import printf
import ./catalog { Catalog, ChoiceNumber, RepairNumber }
import ./counter { Request }
import ./order { ItemNumber, Order }
import ./ticket
import ./workshop

// Turns shoe repairs into a ticket code, and a ticket code back into repairs.
data Options {
  repairs: cli.File?,  // the shop's list of repairs (default: repairs.txt)
  command: Command,
}

type Command =
  | encode(Encode)                     // print the code for an order
  | decode(code: cli.AnyText, Decode)  // print the order that a code stands for
  | list                               // show the shop's repairs

data Encode {
  // repairs for the left shoe, separated by commas, each as REPAIR or REPAIR:CHOICE:...
  left: List<Text>,
  right: List<Text>,  // repairs for the right shoe
  both: List<Text>,   // repairs for both shoes
  undecided: Bool,    // allow questions to be left unanswered
}

data Decode {
  together: Bool,  // show the work that both shoes get only once
}

Options is cli.Cli { repairs as "-f --repairs FILE", command as "COMMAND" }

Encode is cli.Cli {
  left as "-l --left NAMES", right as "-r --right NAMES", both as "-b --both NAMES"
}

Decode is cli.Cli

// Why a run ended without its output.
data Failure { exit_code: u8, message: Text }

const default_list: Path = "repairs.txt"

const refused_code: u8 = 1
const bad_setup_code: u8 = 2
const lost_output_code: u8 = 3

fn load_catalog(file: cli.File?) -> Catalog {
  path: Path = if file is some(named) { named.path() } else { default_list }
  text = io.read_text(path) catch e {
    message = "can't read the list of repairs: {e.unquoted()}"
    fail Failure { exit_code: bad_setup_code, message }
  }

  catalog.parse(text) catch invalid {
    message = match invalid {
      :bad_line(number, problem) => "line {number} of the list of repairs: {problem.message}"
      :no_repairs => "the list of repairs is empty"
    }

    fail Failure { exit_code: bad_setup_code, message }
  }
}

fn split_names(arguments: [Text]) -> List<Str> {
  claim result == arguments.flat_map(argument => argument.parts(','))

  arguments.flat_map(argument => argument.split(',').list())
}

fn requests_in(arguments: [Text]) -> List<Request> {
  claim result.size == split_names(arguments).size and every i, request in result {
    [request.repair] + request.choices == split_names(arguments)[i].parts(':')
  }

  split_names(arguments).map(typed => Request.parse(typed))
}

fn encode(shop: Catalog, order: Encode) -> Text {
  claim if succeeds { is_code_for(shop, order, result) }
  claim succeeds == is_clear(shop, order)

  both = requests_in(order.both)
  left = requests_in(order.left) + both
  right = requests_in(order.right) + both
  code = counter.code_for(shop, left, right, order.undecided) catch problem {
    fail Failure { exit_code: refused_code, message: problem.message() }
  }

  "{code}\n"
}

fn decode(shop: Catalog, code: Str, together: Bool) -> Text {
  claim if succeeds {
    ticket.decode(code) returns order and shows(shop, order, together, result)
  }

  // Rule 7: `together` has no say in which codes are accepted.
  claim succeeds == is_readable(shop, code)

  work = workshop.work_for(shop, code) catch problem {
    fail Failure { exit_code: refused_code, message: "code rejected: {problem.message()}" }
  }

  if together { work.in_words_together() } else { work.in_words() }
}

fn output_for(shop: Catalog, command: Command) -> Text {
  claim succeeds == has_output(shop, command)
  claim if succeeds { is_output_for(shop, command, result) }

  match command {
    :encode(order) => encode(shop, order)
    :decode(code, layout) => decode(shop, code.text(), layout.together)
    :list => shop.listing()
  }
}

fn print(output: Str) {
  io.write_stdout(output) catch e {
    fail Failure {
      exit_code: lost_output_code,
      message: "the output is incomplete: {e.unquoted()}",
    }
  }
}

// Returns the exit code, unless it fails.
fn run() -> u8 {
  options = cli.read<Options>("repair-ticket", prints_help: false) catch e {
    if e.reason is not :help { return cli.report(e) }
    print(e.help.map(line => "{line.unquoted()}\n").join(""))
    return 0
  }

  print(output_for(load_catalog(options.repairs), options.command))
  0
}

fn main() -> u8 {
  // All that it prints is the help, or the command's output for the list that it read.
  claim never uses Stdout except [cli.read, cli.report, io.write_stdout]
  claim io.write_stdout.calls.size <= 1
  claim before io.write_stdout(output) { wanted_help() or is_output_of_this_run(output) }

  // The library would print the help by itself, and then choose its own exit code.
  claim before cli.read<Options>(prints_help: prints) { not prints }
  claim before cli.report(error) { error.reason is not :help }

  // Each exit code means what README.md says. So there's no other way to end without output.
  claim match result {
    0 => io.write_stdout returned _
    1 => io.write_stdout never called and was_refused()
    2 => io.write_stdout never called and (had_bad_command_line() or had_bad_list())
    3 => io.write_stdout failed _
    else => false
  }

  claim never panics

  run() catch failure {
    io.print_error("repair-ticket: {printf.replace_control_chars(failure.message)}")
    failure.exit_code
  }
}
