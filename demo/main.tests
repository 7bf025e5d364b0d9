import system { FakeStdout }

test "a late message splits a bubble, and deleting it mends the bubble" {
  var stdout = FakeStdout.new()
  with Console = edit stdout { main() }
  expect stdout.out.utf8_lossy().trim_end() == """
    Ann at minute 0: Lunch?
      new bubble #1 [Lunch?]
    Ann at minute 2: Noodles?
      redraw #1 [Lunch? / Noodles?]
    Ann at minute 3: My treat
      redraw #1 [Lunch? / Noodles? / My treat]
    Bo at minute 20: Coming
      new bubble #2 [Coming]
    Bo at minute 1: Busy
      redraw #1 [Noodles? / My treat], and split off #3 [Lunch?]
      new bubble #4 [Busy]
    The message at minute 1 is deleted
      erase #4
      redraw #1 [Lunch? / Noodles? / My treat], which takes in #3
    The chat is now:
      #1 [Lunch? / Noodles? / My treat]
      #2 [Coming]
    The longest bubble is #1
    """
}

fn texts_in(chat: Chat) -> List<Text> { chat.iter().map((_, message) => message.text) }

test "two messages in the same minute are both kept" with Console = FakeStdout.new() {
  var chat = Chat.new(shares_bubble(_, _, 5))
  receive(edit chat, 0, "Ann", "Lunch?")
  receive(edit chat, 0, "Bo", "Busy")
  expect texts_in(chat) == ["Lunch?", "Busy"]
}

type Minute = Int where 0 <= it < 12

test "every message is shown, in order of minute and then of arrival" (
  arrivals: List<(Minute, Bool)>,
) with Console = FakeStdout.new() {
  var chat = Chat.new(shares_bubble(_, _, 5)), sent = List<(Int, Text)>()
  for number, (minute, is_from_ann) in arrivals {
    text = "message {number}."
    receive(edit chat, minute, if is_from_ann { "Ann" } else { "Bo" }, text)
    sent.push((minute, text))

    // Once as it arrives, and again in the bubble that's drawn for it.
    expect Console.out.utf8_lossy().count(text) == 2
  }

  expect texts_in(chat) == sent.sorted_by(message => message.0).map(message => message.1)
}
