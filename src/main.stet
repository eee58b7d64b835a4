// The onair command. Only this module and folder.stet touch files.
import cli
import io
import system
import ./beat { Positive }
import ./block { BlockSize }
import ./cycle
import ./folder
import ./report

const default_block_size = 256
const default_bit_rate = 9600

// Broadcasts a folder as a repeating cycle of blocks, and simulates its receivers.
type Command =
  | build(folder: cli.File, Build)    // write a folder's cycle of blocks to a file
  | report(folder: cli.File, Report)  // list each file's worst wait and listening time

data Build {
  out: cli.File,                               // where to write the cycle
  block_size: BlockSize = default_block_size,  // bytes in each block
}

data Report {
  block_size: BlockSize = default_block_size,  // bytes in each block
  bit_rate: Positive = default_bit_rate,       // bits that are sent each second
}

Command is cli.Cli
Build is cli.Cli { out as "-o --out CYCLE" }

// Stops the command, with a message for the user.
data Failure { message: Text, exit_code: u8 = 2 }

fn build(tree: Path, options: Build) {
  if io.is_within(options.out.path(), tree) {
    fail Failure { message: "--out is inside the folder, where it would be broadcast" }
  }

  built = folder.read_volume(tree, options.block_size)
  recorded = cycle.record(built)
  io.save(options.out.path(), recorded.bytes)
  Console.print(
    "{built.files.size.with_noun("file", "files")} in a cycle of {recorded.slots.with_noun("slot", "slots")}"
  )
}

fn print(output: [u8]) { io.with_stdout(add => add(output)) }

fn run(command: Command) {
  match command {
    :build(tree, options) => build(tree.path(), options)
    :report(tree, options) => {
      built = folder.read_volume(tree.path(), options.block_size)
      print(report.table_of_waits(built, options.bit_rate))
    }
  }
}

fn complain(exit_code: u8, message: Str) -> u8 {
  io.report(exit_code, "onair: {system.unquoted_line(message)}")
}

fn main() -> u8 {
  command = cli.read<Command>("onair") catch e { return cli.report(e) }
  run(command) catch e {
    return match e {
      Failure(failure) => complain(failure.exit_code, failure.message)
      folder.Unfit(unfit) => complain(2, unfit.message)
      io.Error(reason) => complain(2, "{reason.unquoted()}")
    }
  }

  0
}
