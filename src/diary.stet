// Puts a receiver's doings into words.
import ./channel { Reception }
import ./receiver { Event, Step }

pub fn line(slot: Size, step: Step) -> Text {
  var text = "slot {slot}: {describe(step.event)}"
  if step.next is :wake_at(later) and later > slot + 1 {
    text.add("; sleeping for {(later - slot - 1).with_noun("slot", "slots")}")
  }

  if step.is_last_miss { text.add("; staying awake") }
  text
}

fn describe(event: Event) -> Text {
  match event {
    :noise => "lost a block"
    :stray => "learned when the root page comes"
    :unwanted => "heard nothing that it needs"
    :descended => "read a page that leads to another"
    :found(blocks, kept) => "found the file, and need {blocks - kept} of {parts(blocks)}"
    :replaced(blocks, dropped) =>
      "found a new edition of {parts(blocks)}, and dropped {dropped} of the old"
    :part(number) => "got part {number}"
    :spoiled => "dropped the file, as it doesn't match its digest"
    :absent => "read a page that doesn't list the file"
  }
}

fn parts(count: Size) -> Text { count.with_noun("part", "parts") }

pub fn summary(reception: Reception) -> Text {
  "waited {reception.wait.with_noun("slot", "slots")}, and listened for {reception.listening}"
}

expect line(3, Step { event: :part(0), next: :wake_at(9) })
  == "slot 3: got part 0; sleeping for 5 slots"
