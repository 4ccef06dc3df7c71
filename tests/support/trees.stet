// This isn't in helpers.tests, because the scripts and the benchmarks need it too.

import json { Tree }

pub data NotJson { text: Text }

pub fn parsed(text: Str) -> Tree fails NotJson { Tree.read_json(text) else fail NotJson { text } }
