// What the scripts that time a large map share.

// Returns the script's argument, or `usual` if it's left out. If it's wrong, this says so and
// returns none.
pub fn size_argument(usual: Int, least: Int) -> Int? {
  size = match Env.args() {
    [] => some(usual)
    [number] => number.to_int()
    else => none
  }

  if size is some(count) and count >= least { return count }
  Log.line("the argument is the number of entries, which has to be at least {least}")
  none
}

// Returns the time that the work took, and prints the share of each of its `count` steps.
pub fn timed(title: Str, count: Int, work: fn()) -> Duration {
  start = Clock.monotonic()
  work()
  time = Clock.monotonic() - start
  Console.print("{title}: {time.micros() * 1000 / count} ns each")
  time
}
