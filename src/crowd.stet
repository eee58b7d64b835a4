// Many receivers, each of which tunes in at a random slot and asks for a random file.
import random
import unicode
import ./channel { Channel, Conditions, Reception }
import ./report { Pace }
import ./urgency { Urgency }
import ./volume { Volume }

// How the receivers of one urgency level did. The times count only those that got their file.
pub data Tally {
  delivered: Size = 0,
  withdrawn: Size = 0,  // a new edition no longer had the file
  gave_up: Size = 0,
  restarted: Size = 0,  // dropped some parts of an old edition, however it ended
  total_wait: Size = 0,
  longest_wait: Size = 0,
  total_listening: Size = 0,
}

// Returns a tally for each urgency level. `volumes` are the editions that `air` carries. Receivers
// tune in from slot 0 until a cycle after the last change, but not while there are no files.
pub fn run(
  air: Channel,
  volumes: [Volume],
  receivers: Size,
  conditions: Conditions,
  seed: Int,
) -> List<Tally> {
  var tallies = List.filled(Urgency.all.size, Tally {}), chance = random.new(seed)
  window = air.last_switch() + air.longest_cycle()
  for _ in 0..receivers {
    start = chance.below(window)
    files = volumes[air.edition_at(start)].files
    if files.is_empty() { continue }
    wanted = files[chance.below(files.size)].source

    var has_restarted = false
    reception = air.fetch(wanted.path, start, conditions, edit chance, (_, step) => {
      if step.event is :replaced(_, _) { has_restarted = true }
    })

    if reception.outcome is :delivered(contents) {
      check_delivery(volumes[air.edition_at(start + reception.wait - 1)], wanted.path, contents)
    }

    tallies[Int(wanted.urgency)].add(reception, has_restarted)
  }

  tallies
}

fn check_delivery(on_air: Volume, path: Str, contents: [u8]) {
  at = on_air.files.partition_point(file => file.source.path < path)
  sent = on_air.files[at].source
  if sent.path != path or sent.contents != contents {
    panic("a receiver delivered a file that wasn't on the air")
  }
}

fn Tally.add(edit self, reception: Reception, has_restarted: Bool) {
  @restarted += Int(has_restarted)
  match reception.outcome {
    :no_such_file => @withdrawn += 1
    :gave_up => @gave_up += 1
    :delivered(_) => {
      @delivered += 1
      @total_wait += reception.wait
      @longest_wait = max(@longest_wait, reception.wait)
      @total_listening += reception.listening
    }
  }
}

pub fn table_of(tallies: [Tally], pace: Pace) -> Text {
  var rows: List<List<Text>> = [
    [
      "urgency", "delivered", "withdrawn", "gave up", "restarted", "mean wait", "longest seen",
      "mean listening",
    ],
  ]
  for level, tally in tallies {
    if tally != Tally {} { rows.push(tally.row(Urgency.all[level], pace)) }
  }

  unicode.format_table(rows, [:left, :right, :right, :right, :right, :right, :right, :right])
}

fn Tally.row(self, level: Urgency, pace: Pace) -> List<Text> {
  counts: List<Text> = [level.name, "{@delivered}", "{@withdrawn}", "{@gave_up}", "{@restarted}"]
  if @delivered == 0 { return counts + ["-", "-", "-"] }

  times = [@total_wait.ceil_div(@delivered), @longest_wait, @total_listening.ceil_div(@delivered)]
  counts + times.map(slots => pace.slots_and_time(slots))
}
