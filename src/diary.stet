// Puts a receiver's doings into words.
import printf
import ./channel { Reception }
import ./hearing { Turn }
import ./listener { Event }
import ./receiver { Step }
import ./shelf { Update }

pub fn line(slot: Size, step: Step) -> Text {
  var text = "slot {slot}: {describe(step.event)}"
  if step.next is :wake_at(later) { text.add(sleeping(later - slot - 1)) }
  if step.is_last_miss { text.add("; staying awake") }
  text
}

fn sleeping(slots: Int) -> Text {
  if slots > 0 { "; sleeping for {slots.with_noun("slot", "slots")}" } else { "" }
}

fn describe(event: Event) -> Text {
  match event {
    :noise => "lost a block"
    :stray => "learned when the root page comes"
    :unwanted => "heard nothing that it needs"
    :descended => "read a page that leads to another"
    :found(blocks, kept) => "found the file, and need {blocks - kept} of {parts(blocks)}"
    :replaced(blocks, dropped) =>
      "found a new edition of {parts(blocks)}, and dropped {dropped} of the old"
    :part(number) => "got part {number}"
    :spoiled => "dropped the file, as it doesn't match its digest"
    :absent => "read a page that doesn't list the file"
  }
}

fn parts(count: Size) -> Text { count.with_noun("part", "parts") }

pub fn summary(reception: Reception) -> Text {
  "waited {reception.wait.with_noun("slot", "slots")}, and listened for {reception.listening}"
}

pub fn watch_line(slot: Size, turn: Turn) -> Text {
  var doings = List<Text>()
  if turn.is_lost { doings.push(describe(:noise)) }
  if turn.has_read_page { doings.push("read a page") }
  doings.append(turn.updates.map(describe_update))
  if turn.has_timed_root { doings.push(describe(:stray)) }
  if doings.is_empty() { doings.push(describe(:unwanted)) }
  if turn.is_last_miss { doings.push("staying awake") }
  if turn.has_caught_up { doings.push("up to date") }

  "slot {slot}: {doings.join("; ")}{sleeping(turn.sleep)}"
}

fn describe_update(update: Update) -> Text {
  what = match update.what {
    :progress(event) => describe(event)
    :dropped => "dropped an edition that has left the air"
    :new(_) | :changed(_) => "got the last part"
    :withdrawn => "forgot a file that's withdrawn"
    :oversize => "forgot a file that's now too large"
  }

  "{what} ({printf.replace_control_chars(update.path)})"
}

// Returns what a watcher prints on standard output, which for an unfinished file is nothing.
pub fn announcement(slot: Size, update: Update, shows_contents: Bool) -> List<u8> {
  (word, contents): (Str, [u8]) = match update.what {
    :new(bytes) => ("new", bytes[..])
    :changed(bytes) => ("changed", bytes[..])
    :withdrawn => ("withdrawn", "".bytes)
    :oversize => ("oversize", "".bytes)
    :progress(_) | :dropped => return []
  }

  var output = "slot {slot}: {word} {printf.replace_control_chars(update.path)}\n".into_bytes()
  if shows_contents { output.extend(contents) }
  if not output.ends_with("\n") { output.push('\n') }
  output
}

pub fn watch_summary(slots: Size, listening: Size) -> Text {
  "watched {slots.with_noun("slot", "slots")}, and listened for {listening}"
}

expect line(3, Step { event: :part(0), next: :wake_at(9) })
  == "slot 3: got part 0; sleeping for 5 slots"
