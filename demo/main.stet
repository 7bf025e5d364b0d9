// Groups chat messages into bubbles. Messages arrive late and get deleted, and the reports say
// which bubbles a screen would have to redraw.

import runmap { Change, Entry, Run, RunMap }

data Message { sender: Text, text: Text }

// A message's key is the minute at which it was sent.
type Chat = RunMap<Int, Message>

fn shares_bubble(a: Entry<Int, Message>, b: Entry<Int, Message>, max_minutes: Int) -> Bool {
  a.value.sender == b.value.sender and b.key - a.key <= max_minutes
}

fn bubble(chat: Chat, run: Run<Int>) -> Text {
  texts = chat.entries_in(run).map((_, message) => message.text)
  "{run.id} [{texts.join(" / ")}]"
}

fn print_changes(chat: Chat, changes: [Change<Int>]) {
  for change in changes {
    Console.print(match change {
      :born(run) => "  new bubble {bubble(chat, run)}"
      :extended(run) | :shrunk(run) => "  redraw {bubble(chat, run)}"
      :split(kept, other) => "  redraw {bubble(chat, kept)}, and split off {bubble(chat, other)}"
      :merged(run, gone) => "  redraw {bubble(chat, run)}, which takes in {gone}"
      :ended(id) => "  erase {id}"
    })
  }
}

fn receive(edit chat: Chat, minute: Int, sender: Str, text: Str) {
  Console.print("{sender} at minute {minute}: {text}")
  report = chat.put(minute, Message { sender, text })
  print_changes(chat, report.changes)
}

fn delete(edit chat: Chat, minute: Int) {
  Console.print("The message at minute {minute} is deleted")
  report = chat.remove(minute)
  print_changes(chat, report.changes)
}

fn main() {
  var chat = Chat.new(shares_bubble(_, _, 5))
  receive(edit chat, 0, "Ann", "Lunch?")
  receive(edit chat, 2, "Ann", "Noodles?")
  receive(edit chat, 3, "Ann", "My treat")
  receive(edit chat, 20, "Bo", "Coming")

  // This one was delayed, and lands in the middle of Ann's bubble.
  receive(edit chat, 1, "Bo", "Busy")
  delete(edit chat, 1)

  Console.print("The chat is now:")
  for run in chat.all_runs() { Console.print("  {bubble(chat, run)}") }
  if chat.longest_run() is some(run) { Console.print("The longest bubble is {run.id}") }
}
