// Groups chat messages into bubbles. Messages arrive late and get deleted, and the reports say
// which bubbles a screen would have to redraw.

import runmap { Change, Entry, Run, RunMap }

data Message { sender: Text, text: Text }

// `put` replaces the entry that has the same key, so messages that share a minute are numbered.
data Place { minute: Int, number: Int }
Place is Ordered

type Chat = RunMap<Place, Message>

fn shares_bubble(a: Entry<Place, Message>, b: Entry<Place, Message>, max_minutes: Int) -> Bool {
  a.value.sender == b.value.sender and b.key.minute - a.key.minute <= max_minutes
}

fn bubble(chat: Chat, run: Run<Place>) -> Text {
  texts = chat.entries_in(run).map((_, message) => message.text)
  "{run.id} [{texts.join(" / ")}]"
}

fn print_changes(chat: Chat, changes: [Change<Place>]) {
  for change in changes {
    Console.print(match change {
      :born(run) => "  new bubble {bubble(chat, run)}"
      :extended(run) | :shrunk(run) | :reweighed(run) => "  redraw {bubble(chat, run)}"
      :split(kept, other) => "  redraw {bubble(chat, kept)}, and split off {bubble(chat, other)}"
      :merged(run, gone) => "  redraw {bubble(chat, run)}, which takes in {gone}"
      :ended(id) => "  erase {id}"
    })
  }
}

// Returns the place after those of the messages that were sent in this minute.
fn next_place(chat: Chat, minute: Int) -> Place {
  first = Place { minute, number: 0 }
  last = Place { minute, number: Int.max_value() }
  latest = chat.iter().at_least(first).at_most(last).descending().next() else return first
  Place { minute, number: latest.key.number + 1 }
}

fn receive(edit chat: Chat, minute: Int, sender: Str, text: Str) {
  Console.print("{sender} at minute {minute}: {text}")
  report = chat.put(next_place(chat, minute), Message { sender, text })
  print_changes(chat, report.changes)
}

fn delete(edit chat: Chat, place: Place) {
  Console.print("The message at minute {place.minute} is deleted")
  report = chat.remove(place)
  print_changes(chat, report.changes)
}

fn main() {
  var chat = Chat.new(shares_bubble(_, _, 5))
  receive(edit chat, 0, "Ann", "Lunch?")
  receive(edit chat, 2, "Ann", "Noodles?")
  receive(edit chat, 3, "Ann", "My treat")
  receive(edit chat, 20, "Bo", "Coming")

  // This one was delayed, and lands in the middle of Ann's bubble.
  receive(edit chat, 1, "Bo", "Busy")
  delete(edit chat, Place { minute: 1, number: 0 })

  Console.print("The chat is now:")
  for run in chat.all_runs() { Console.print("  {bubble(chat, run)}") }
  if chat.longest_run() is some(run) { Console.print("The longest bubble is {run.id}") }
}
