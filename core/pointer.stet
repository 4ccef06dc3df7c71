// Reads and writes paths. A path is a JSON Pointer (RFC 6901), such as /orders/3/total, and a
// pattern is a path in which a step may be `*`.

import ./digits

pub type PatternStep = wildcard | named(Text)

// Returns the steps of a path, or none if it's malformed. The empty path is the whole document.
pub fn parse_path(path: Str) -> List<Text>? {
  (try spelled_steps(path)).map(step => unescape(step))
}

// In a pattern, ~2 stands for a `*` that's part of a name.
pub fn parse_pattern(pattern: Str) -> List<PatternStep>? {
  var steps = List<PatternStep>()
  for step in try spelled_steps(pattern, escapes: "012") {
    if step == "*" {
      steps.push(:wildcard)
    } else if step.has('*') {
      return none  // `**` or `a*` would look like a wider pattern, and silently match nothing.
    } else {
      steps.push(:named(if step.has('~') { unescape(step.replace("~2", "*")) } else { copy step }))
    }
  }

  steps
}

// Splits a path into steps that are still escaped. `escapes` has the digits that may follow a ~.
fn spelled_steps(path: Str, escapes: Str = "01") -> List<Str>? {
  from path

  if path.is_empty() { return List<Str>() }
  for at, byte in path.bytes {
    if byte == '~' and not escapes.bytes.has(try path.get(at + 1)) { return none }
  }

  (try path.strip_prefix("/")).split('/').list()
}

pub fn unescape(step: Str) -> Text {
  if step.has('~') { step.replace("~1", "/").replace("~0", "~") } else { copy step }
}

pub fn format_path(steps: [Text]) -> Text {
  var path = ""
  for step in steps { add_step(edit path, step) }
  path
}

pub fn add_step(edit path: Text, name: Str) {
  path.push('/')
  if name.has('~') or name.has('/') {
    path.add(name.replace("~", "~0").replace("/", "~1"))
  } else {
    path.add(name)
  }
}

// A step of a path that has no escapes. `head` is its first eight bytes, padded with zeros.
pub data Step { start: Size, size: Size, head: u64 }

pub inline fn step_at(path: [u8], start: Size) -> Step {
  require start <= path.size

  if path.size < 8 { return step_at_slowly(path, start) }

  // The word is read from far enough back to be inside the path, and has slashes after its end.
  first = min(start, path.size - 8)
  if start - first == 8 { return Step { start, size: 0, head: 0 } }
  others = (path.load_le64(first) ^ slashes) >> (8 * (start - first))
  ends = (others -% 0x0101_0101_0101_0101) & ~others & 0x8080_8080_8080_8080
  if ends == 0 {
    return Step { start, size: 8 + path[start + 8..].find_or_end('/'), head: others ^ slashes }
  }

  size = ends.trailing_zeros() / 8
  Step { start, size, head: (others ^ slashes) & ((u64(1) << (8 * size)) - 1) }
}

const slashes: u64 = 0x2f2f_2f2f_2f2f_2f2f

fn step_at_slowly(path: [u8], start: Size) -> Step {
  size = path[start..].find_or_end('/')
  Step { start, size, head: path[start..start + size].load_le64_padded() }
}

pub inline fn Step.end(self) -> Size { @start + @size }

// Does the same as `position`.
pub inline fn Step.position(self, path: Str) -> Size? {
  if not 1 <= @size <= 8 { return position(path[@start..@end()]) }

  spelled = digits.aligned(@head, @size)
  has_zero_first = (@size > 1) & (@head & 0xff == '0')
  if has_zero_first or not digits.are_all_digits(spelled) { none } else { digits.value_of(spelled) }
}

// Returns the list position that a step spells. Each position has one spelling, so "01" isn't one.
pub fn position(step: Str) -> Size? {
  if step.size > 1 and step.starts_with("0") { return none }
  Size.of(try step.to_u64())
}
