import system { FakeStdout }

test "a late message splits a bubble, and deleting it mends the bubble" {
  var stdout = FakeStdout.new()
  with Console = edit stdout { main() }
  expect stdout.out.utf8_lossy().trim_end() == """
    Ann at minute 0: Lunch?
      new bubble #1 [Lunch?]
    Ann at minute 2: Noodles?
      redraw #1 [Lunch? / Noodles?]
    Ann at minute 3: My treat
      redraw #1 [Lunch? / Noodles? / My treat]
    Bo at minute 20: Coming
      new bubble #2 [Coming]
    Bo at minute 1: Busy
      redraw #1 [Noodles? / My treat], and split off #3 [Lunch?]
      new bubble #4 [Busy]
    The message at minute 1 is deleted
      erase #4
      redraw #1 [Lunch? / Noodles? / My treat], which takes in #3
    The chat is now:
      #1 [Lunch? / Noodles? / My treat]
      #2 [Coming]
    The longest bubble is #1
    """
}

fn texts_in(chat: Chat) -> List<Text> { chat.iter().map((_, message) => message.text) }

test "two messages in the same minute are both kept" with Console = FakeStdout.new() {
  var chat = Chat.new(shares_bubble(_, _, 5))
  receive(edit chat, 0, "Ann", "Lunch?")
  receive(edit chat, 0, "Bo", "Busy")
  expect texts_in(chat) == ["Lunch?", "Busy"]
}
