// The map that most of the tests and scripts use, and the functions that they give it.

import runmap { Entry, RunMap }

pub type Numbers = RunMap<Int, Int>

pub fn is_next<V>(a: Entry<Int, V>, b: Entry<Int, V>) -> Bool { a.key + 1 == b.key }

pub fn value_of<K>(entry: Entry<K, Int>) -> Int { entry.value }

pub fn has_same_value<V: Equal>(a: Entry<Int, V>, b: Entry<Int, V>) -> Bool { a.value == b.value }
