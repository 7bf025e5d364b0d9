// A generic function's claims are proved for the types that it's used with. The rest of the project
// only has Int keys, so this file has them proved for Text keys too. Users can't import it.

import ./runmap { Entry, Report, Run, RunMap }

pub type Words = RunMap<Text, Text>

pub fn new(take joins: fn(Entry<Text, Text>, Entry<Text, Text>) -> Bool) -> Words {
  Words.new(joins)
}

pub fn put(edit words: Words, key: Str, value: Str) -> Report<Text, Text> { words.put(key, value) }

pub fn remove(edit words: Words, key: Text) -> Report<Text, Text> { words.remove(key) }

pub fn look_up(words: Words, key: Text) -> List<Run<Text>?> {
  [words.run_before(key), words.run_around(key), words.run_after(key), words.longest_run()]
}
