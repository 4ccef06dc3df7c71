// Reads and writes paths. A path is a JSON Pointer (RFC 6901), such as /orders/3/total, and a
// pattern is a path in which a step may be `*`.

pub type PatternStep = wildcard | named(Text)

// Returns the steps of a path, or none if it's malformed. The empty path is the whole document.
pub fn parse_path(path: Str) -> List<Text>? {
  (try spelled_steps(path)).map(step => unescape(step))
}

// In a pattern, ~2 stands for a `*` that's part of a name.
pub fn parse_pattern(pattern: Str) -> List<PatternStep>? {
  var steps = List<PatternStep>()
  for step in try spelled_steps(pattern, escapes: "012") {
    if step == "*" {
      steps.push(:wildcard)
    } else if step.has('*') {
      return none  // `**` or `a*` would look like a wider pattern, and silently match nothing.
    } else {
      steps.push(:named(unescape(step.replace("~2", "*"))))
    }
  }

  steps
}

// Splits a path into steps that are still escaped. `escapes` has the digits that may follow a ~.
fn spelled_steps(path: Str, escapes: Str = "01") -> List<Str>? {
  from path

  if path.is_empty() { return List<Str>() }
  for at, byte in path.bytes {
    if byte == '~' and not escapes.bytes.has(try path.get(at + 1)) { return none }
  }

  (try path.strip_prefix("/")).split('/').list()
}

pub fn unescape(step: Str) -> Text { step.replace("~1", "/").replace("~0", "~") }

pub fn format_path(steps: [Text]) -> Text {
  var path = ""
  for step in steps { path.add("/{step.replace("~", "~0").replace("/", "~1")}") }
  path
}

// Returns where the step that starts here ends. It looks for the slash in eight bytes at a time.
pub inline fn end_of_step(path: [u8], start: Size) -> Size {
  require start <= path.size

  if path.size < 8 { return start + path[start..].find_or_end('/') }
  var at = start
  while at < path.size {
    first = min(at, path.size - 8)
    others = (path.load_le64(first) >> (8 * (at - first))) ^ 0x2f2f_2f2f_2f2f_2f2f
    slashes = (others -% 0x0101_0101_0101_0101) & ~others & 0x8080_8080_8080_8080
    if slashes != 0 { return at + slashes.trailing_zeros() / 8 }
    at += 8
  }

  path.size
}

// Returns the list position that a step spells. Each position has one spelling, so "01" isn't one.
pub fn position(step: Str) -> Size? {
  if step.size > 1 and step.starts_with("0") { return none }
  Size.of(try step.to_u64())
}
