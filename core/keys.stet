// Turns values into keys, which are the same exactly when the values are equal.

import json { Tree }
import ./arena { Arena }
import ./checks { Route }
import ./document { Document }
import ./nodes { NodeId, Value }
import ./plan { canonical }

// A key is a scalar that fits in a cell, or else a blob with its hash. The blob is a text's bytes,
// or a spelling of any other key. Whoever has a key has to discard it or hand it on.
pub type Key = Value

// A cell has only two forms for a blob, and a spelling mustn't be the same key as a text with those
// bytes. The other form is free here, since a stored number is spelled before it becomes a key.
const spelled_form = nodes.stored_number

// What a key stands for, wherever its blob is. `word` is a stored key's hash, or else its payload.
pub spec data Meaning { high: u32, word: u64, content: [u8] = [] }

pub spec fn meaning(memory: Arena, key: Key) -> Meaning {
  if not key.is_stored() { return Meaning { high: key.high, word: key.low } }
  Meaning { high: key.high, word: key.low >> 32, content: memory.bytes_of(key.blob()) }
}

// Two scalars that fit in cells have the same key exactly when they're equal.
pub proof fn small_keys_are_exact(memory: Arena, a: Tree, b: Tree) {
  require nodes.is_valid(a), nodes.is_valid(b)
  claim if Value.of_small(a) is some(x) and Value.of_small(b) is some(y) {
    are_same(memory, x.reduced(), y.reduced()) == nodes.are_equal(a, b)
  }

  if Value.of_small(a) is some(x) and Value.of_small(b) is some(y) {
    nodes.reduced_cells_are_unique(a, b, x.reduced(), y.reduced())
  }
}

// What a stored key stands for. It has all of its bytes, so two are the same exactly when their
// forms and bytes are, and none is the same as a key that isn't stored.
pub spec fn Meaning.is_stored(self, form: u32, content: [u8], hashed: u32) -> Bool {
  self == Meaning { high: form <<% 24 | arena.size_tag(content), word: hashed, content }
}

inline fn mix(a: u64, b: u64) -> u64 { (a *% b) ^ a.mul_high(b) }

const multiplier: u64 = 0x9e37_79b9_7f4a_7c15

// This only saves comparing most unequal keys byte by byte. Anyone can make it collide, so it
// mustn't decide where a key goes in a table.
fn hash_of_bytes(bytes: [u8]) -> u32 {
  var hash = u64(bytes.size) ^ 0x2545_f491_4f6c_dd1d, at = 0
  while at + 8 < bytes.size {
    hash = mix(hash ^ bytes.load_le64(at), multiplier)
    at += 8
  }

  u32.wrap(mix(hash ^ bytes.last_items(8).load_le64_padded(), multiplier))
}

pub inline fn stored_hash(key: Key) -> u32 { u32(key.low >> 32) }

inline fn stored(form: Int, blob: arena.Blob, hashed: u32) -> Key {
  value = Value.of_blob(form, blob)
  Value { low: value.low | u64(hashed) << 32, high: value.high }
}

pub fn of_spelling(edit memory: Arena, spelling: [u8]) -> Key {
  claim meaning(memory, result).is_stored(spelled_form, spelling, hash_of_bytes(spelling))

  stored(spelled_form, memory.store(spelling), hash_of_bytes(spelling))
}

pub inline fn of_scalar(edit document: Document, node: NodeId) -> Key {
  // However a scalar is spelled, the key is the one cell that stands for all that equal it.
  claim every scalar: Tree {
    if (old document).value(node).holds(scalar) { result.holds(scalar) and result.is_reduced() }
  }

  claim if (old document).value(node).form() == nodes.stored_text {
    text = (old document).spelling(node)
    meaning(document.memory, result).is_stored(nodes.stored_text, text, hash_of_bytes(text))
  }

  value = document.value(node)
  if value.is_stored() { of_stored(edit document, node) } else { value.reduced() }
}

fn of_stored(edit document: Document, node: NodeId) -> Key {
  spec text = (old document).spelling(node)

  claim if (old document).value(node).form() == nodes.stored_text {
    meaning(document.memory, result).is_stored(nodes.stored_text, text, hash_of_bytes(text))
  }

  value = document.value(node)
  if value.form() == nodes.stored_text {
    hashed = hash_of_bytes(document.spelling(node))
    return stored(nodes.stored_text, document.memory.duplicate(value.blob()), hashed)
  }

  source = canonical(document.tree(node))
  checks.small_key(source) else of_spelling(edit document.memory, source)
}

// Spells a key that has several parts, or is a list or an object. Returns none if a part is
// missing.
pub fn spelling_at(edit document: Document, item: NodeId, routes: [Route]) -> List<u8>? {
  var spelling = List<u8>()
  for route in routes {
    node = try route.follow(document, item)
    part = if document.value(node).is_container() {
      source = canonical(document.tree(node))
      of_spelling(edit document.memory, source)
    } else {
      of_scalar(edit document, node)
    }

    add_part(edit spelling, document.memory, part)
    discard(edit document.memory, part)
  }

  spelling
}

inline fn add_part(edit spelling: List<u8>, memory: Arena, part: Key) {
  claim spelling[..(old spelling).size] == old spelling
  claim is_part(spelling[(old spelling).size..], meaning(memory, part), part.is_stored())

  spelling.put_le32(part.high)
  if part.is_stored() {
    spelling.put_le64(u64(memory.content(part.blob()).size))
    spelling.extend(memory.content(part.blob()))
  } else {
    spelling.put_le64(part.low)
  }
}

spec fn is_part(bytes: [u8], part: Meaning, is_stored: Bool) -> Bool {
  bytes.size >= 12
    and bytes.load_le32(0) == part.high
    and bytes.load_le64(4) == (if is_stored { part.content.size } else { Int(part.word) })
    and bytes[12..] == part.content
}

// So the parts of a key can't run together: two spellings are the same only if each part is.
pub proof fn parts_keep_apart(
  memory: Arena,
  a: Key,
  b: Key,
  first: [u8],
  other: [u8],
  rest: [u8],
  others: [u8],
) {
  require is_part(first, meaning(memory, a), a.is_stored()),
    is_part(other, meaning(memory, b), b.is_stored())
  require first + rest == other + others
  claim first == other and rest == others
  claim a.high == b.high and meaning(memory, a).content == meaning(memory, b).content
  claim a.is_stored() or a == b
}

pub inline fn are_same(memory: Arena, a: Key, b: Key) -> Bool {
  claim result == (meaning(memory, a) == meaning(memory, b))

  if not b.is_stored() { return a == b }
  a.high == b.high
    and stored_hash(a) == stored_hash(b)
    and memory.content(a.blob()) == memory.content(b.blob())
}

pub inline fn discard(edit memory: Arena, key: Key) {
  if key.is_stored() { memory.discard(key.blob()) }
}
