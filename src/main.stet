// The onair command. Only this module and folder.stet touch files.
import cli
import file_details
import io
import random
import system
import ./beat { Positive }
import ./block { BlockSize }
import ./channel { Channel, Conditions, Duty, Patience, Percent }
import ./crowd
import ./cycle { Cycle }
import ./diary
import ./folder
import ./report { Pace }
import ./shelf { MaxSize }
import ./spelling { plain_path }
import ./volume { Volume }

const default_block_size = 256
const default_bit_rate = 9600

// Where a listener or an edition starts. This leaves room to count on through the longest patience,
// or the longest watch.
type StartSlot = Int where 0 <= it <= 1_000_000_000_000_000
type WatchLength = Int where 1 <= it <= 1_000_000_000_000_000

// A path in the volume, as it was typed.
type TypedPath = Text where not it.split('/').has(".."), "can't have the name .."

// Broadcasts a folder as a repeating cycle of blocks, and simulates its receivers.
type Command =
  // write a folder's cycle of blocks to a file
  | build(folder: cli.File, BuildOptions)
  // list what each slot of the cycle carries
  | schedule(folder: cli.File, ScheduleOptions)
  // list each file's worst wait and listening time
  | report(folder: cli.File, ReportOptions)
  // run one receiver, and print the file that it gets
  | fetch(cycle: cli.File, path: TypedPath, FetchOptions)
  // keep watch on a folder, and print what changes
  | watch(cycle: cli.File, path: TypedPath, WatchOptions)
  // run many receivers, and sum up how they did
  | simulate(folder: cli.File, SimulateOptions)

data BuildOptions {
  out: cli.File,                               // where to write the cycle
  block_size: BlockSize = default_block_size,  // bytes in each block
}

data ScheduleOptions {
  block_size: BlockSize = default_block_size,  // bytes in each block
}

data ReportOptions {
  block_size: BlockSize = default_block_size,  // bytes in each block
  bit_rate: Positive = default_bit_rate,       // bits that are sent each second
}

data FetchOptions {
  start: StartSlot = 0,  // the slot to tune in at
  then: List<(StartSlot, cli.File)>,  // put another edition on the air at this slot
  loss: Percent = 0,  // the share of blocks that noise damages
  patience: Patience = channel.default_patience,  // how many cycles to try for
  seed: Int = 0,  // the same seed gives the same noise
  trace: Bool,  // describe each slot that the receiver is awake in
}

data WatchOptions {
  interval: Positive,                 // how often to start a check
  slots: WatchLength,                 // how long to watch
  show: Bool,                         // print the contents of each new or changed file
  max_size: MaxSize?,                 // pass over any file of more bytes than this
  start: StartSlot = 0,               // the slot to tune in at
  then: List<(StartSlot, cli.File)>,  // put another edition on the air at this slot
  loss: Percent = 0,                  // the share of blocks that noise damages
  seed: Int = 0,                      // the same seed gives the same noise
  trace: Bool,                        // describe each slot that the receiver is awake in
}

data SimulateOptions {
  receivers: Size = 1000,                         // how many tune in
  then: List<(StartSlot, cli.File)>,              // put another edition on the air at this slot
  loss: Percent = 0,                              // the share of blocks that noise damages
  patience: Patience = channel.default_patience,  // how many cycles each one tries for
  seed: Int = 0,                                  // the same seed gives the same run
  block_size: BlockSize = default_block_size,     // bytes in each block
  bit_rate: Positive = default_bit_rate,          // bits that are sent each second
}

Command is cli.Cli
BuildOptions is cli.Cli { out as "-o --out CYCLE" }

FetchOptions is cli.Cli {
  start as "--start SLOT", then as "--then SLOT CYCLE", loss as "--loss PERCENT"
}

WatchOptions is cli.Cli {
  interval as "--every SLOTS",
  slots as "--for SLOTS",
  max_size as "--max-size BYTES",
  start as "--start SLOT",
  then as "--then SLOT CYCLE",
  loss as "--loss PERCENT"
}

SimulateOptions is cli.Cli { then as "--then SLOT FOLDER", loss as "--loss PERCENT" }

// Stops the command, with a message for the user.
data Failure { message: Text, exit_code: u8 = 2 }

spec fn was_read(built: Volume, tree: Path, block_size: BlockSize) -> Bool {
  built.block_size == block_size
    and any folder.read_volume(path, _) returned read { path == tree and identical(read, built) }
}

fn build(tree: Path, options: BuildOptions) {
  // What's saved is the cycle of this folder, in blocks of the size that was asked for.
  claim before io.save(_, bytes, _) {
    any cycle.record(built) returned recorded {
      recorded.bytes == bytes and was_read(built, tree, options.block_size)
    }
  }

  // Nothing else goes to standard output, which may be where the cycle is saved.
  claim never uses Console
  claim never uses Stdout

  // A save follows even a link to a missing file, which `is_within` alone doesn't.
  if io.is_within(file_details.resolve_link(options.out.path()), tree) {
    fail Failure { message: "--out is inside the folder, where it would be broadcast" }
  }

  built = folder.read_volume(tree, options.block_size)
  recorded = cycle.record(built)
  io.save(options.out.path(), recorded.bytes)
  io.print_error(
    "{built.files.size.with_noun("file", "files")} in a cycle of {recorded.slots.with_noun("slot", "slots")}"
  )
}

fn print_schedule(built: Volume) {
  io.with_stdout(add => {
    for slot in 0..built.schedule.cycle_slots() { add(report.slot_line(built, slot)) }
  })
}

fn print_report(tree: Path, options: ReportOptions) {
  // What's printed is the table of this folder, at the block size and rate that were asked for.
  claim before print(output) {
    any report.table_of_waits(built, bit_rate) returned table {
      table.bytes == output
        and bit_rate == options.bit_rate
        and was_read(built, tree, options.block_size)
    }
  }

  built = folder.read_volume(tree, options.block_size)
  print(report.table_of_waits(built, options.bit_rate))
}

fn fetch(first: Path, path: Str, options: FetchOptions) {
  air = read_channel(first, options.then)
  var noise = random.new(options.seed)
  conditions = Conditions { loss: options.loss, patience: options.patience }
  reception = air.fetch(plain_path(path), options.start, conditions, edit noise, (slot, step) => {
    if options.trace { io.print_error(diary.line(slot, step)) }
  })

  summary = diary.summary(reception)
  match reception.outcome {
    :delivered(contents) => {
      io.print_error(summary)
      print(contents)
    }
    :no_such_file => fail Failure {
      message: "{path}: no such file on the air ({summary})",
      exit_code: 1,
    }
    :gave_up => fail Failure { message: "{path}: gave up ({summary})", exit_code: 1 }
  }
}

fn watch(first: Path, path: Str, options: WatchOptions) {
  // No line is for a file of more than --max-size bytes.
  claim before diary.announcement(_, update, _) {
    if update.what is :new(contents) | :changed(contents) and options.max_size is some(limit) {
      contents.size <= limit
    }
  }

  air = read_channel(first, options.then)
  var noise = random.new(options.seed), listening = 0
  duty = Duty {
    path: plain_path(path),
    start: options.start,
    interval: options.interval,
    slots: options.slots,
    max_size: options.max_size,
  }

  io.with_stdout(add => {
    listening = air.watch(duty, options.loss, edit noise, (slot, turn) => {
      if options.trace { io.print_error(diary.watch_line(slot, turn)) }
      for update in turn.updates { add(diary.announcement(slot, update, options.show)) }
    })
  })

  io.print_error(diary.watch_summary(options.slots, listening))
}

fn read_channel(first: Path, later: [(StartSlot, cli.File)]) -> Channel {
  var air = Channel(read_cycle(first))
  for (slot, file) in later { air.switch_at(slot, read_cycle(file.path())) }
  air
}

fn read_cycle(path: Path) -> Cycle {
  refusal = Failure { message: "{path}: not a whole cycle from `onair build`" }
  var input = io.reader(path)
  _ = input.fill(cycle.header_size)
  size = cycle.stated_size(input.buffered()) else fail refusal
  bytes = input.read_all(max_bytes: size) catch io.Error { reason: :too_large, .. } { fail refusal }
  cycle.parse(bytes) else fail refusal
}

fn simulate_crowd(tree: Path, options: SimulateOptions) {
  var volumes: List<Volume> = [folder.read_volume(tree, options.block_size)]
  var air = Channel(cycle.record(volumes[0]))
  for (slot, later) in options.then {
    next = folder.read_volume(later.path(), options.block_size)
    air.switch_at(slot, cycle.record(next))
    volumes.push(next)
  }

  conditions = Conditions { loss: options.loss, patience: options.patience }
  tallies = crowd.run(air, volumes, options.receivers, conditions, options.seed)
  pace = Pace { block_size: options.block_size, bit_rate: options.bit_rate }
  print(crowd.table_of(tallies, pace))
}

fn print(output: [u8]) { io.with_stdout(add => add(output)) }

fn run(command: Command) {
  match command {
    :build(tree, options) => build(tree.path(), options)
    :schedule(tree, options) => print_schedule(folder.read_volume(tree.path(), options.block_size))
    :report(tree, options) => print_report(tree.path(), options)
    :fetch(first, path, options) => fetch(first.path(), path, options)
    :watch(first, path, options) => watch(first.path(), path, options)
    :simulate(tree, options) => simulate_crowd(tree.path(), options)
  }
}

fn complain(exit_code: u8, message: Str) -> u8 {
  io.report(exit_code, "onair: {system.unquoted_line(message)}")
}

fn main() -> u8 {
  command = cli.read<Command>("onair") catch e { return cli.report(e) }
  run(command) catch e {
    return match e {
      Failure(failure) => complain(failure.exit_code, failure.message)
      folder.Unfit(unfit) => complain(2, unfit.message)
      channel.BadSwitch(bad) => complain(2, "--then: {bad.message}")
      io.Error(reason) => complain(2, "{reason.unquoted()}")
    }
  }

  0
}
