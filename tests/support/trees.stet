// This isn't in helpers.tests, because the scripts and the benchmarks need it too.

import json { Tree }

pub fn parsed(text: Str) -> Tree { Tree.read_json(text) else panic("a test's JSON is valid") }
