// Turns values into keys, which are the same exactly when the values are equal.

import ./arena { Arena }
import ./checks { Route }
import ./document { Document }
import ./nodes { NodeId, Value }
import ./plan { canonical }

// A key is a scalar that fits in a cell, or else a blob with its hash. The blob is a text's bytes,
// or a spelling of any other key. Whoever has a key has to discard it or hand it on.
pub type Key = Value

const spelled = nodes.stored_number

// What a key stands for, wherever its blob is. `word` is a stored key's hash, or else its payload.
pub spec data Meaning { high: u32, word: u64, content: [u8] = [] }

pub spec fn meaning(memory: Arena, key: Key) -> Meaning {
  if not key.is_stored() { return Meaning { high: key.high, word: key.low } }
  Meaning { high: key.high, word: key.low >> 32, content: memory.bytes_of(key.blob()) }
}

pub proof fn same_keys_have_one_hash(memory: Arena, a: Key, b: Key) {
  claim meaning(memory, a) != meaning(memory, b) or hash(a) == hash(b)
}

inline fn mix(a: u64, b: u64) -> u64 { (a *% b) ^ a.mul_high(b) }

const multiplier: u64 = 0x9e37_79b9_7f4a_7c15

fn hash_of_bytes(bytes: [u8]) -> u32 {
  var hash = u64(bytes.size) ^ 0x2545_f491_4f6c_dd1d, at = 0
  while at + 8 < bytes.size {
    hash = mix(hash ^ bytes.load_le64(at), multiplier)
    at += 8
  }

  u32.wrap(mix(hash ^ bytes.last_items(8).load_le64_padded(), multiplier))
}

pub inline fn hash(key: Key) -> u32 {
  if key.is_stored() { return u32(key.low >> 32) }
  u32.wrap(mix(mix(key.low ^ 0x2545_f491_4f6c_dd1d, multiplier) ^ key.high, multiplier))
}

inline fn stored(form: Int, blob: arena.Blob, hashed: u32) -> Key {
  value = Value.of_blob(form, blob)
  Value { low: value.low | u64(hashed) << 32, high: value.high }
}

pub fn of_spelling(edit memory: Arena, spelling: [u8]) -> Key {
  stored(spelled, memory.store(spelling), hash_of_bytes(spelling))
}

pub inline fn of_scalar(edit document: Document, node: NodeId) -> Key {
  value = document.value(node)
  if value.is_stored() { of_stored(edit document, node) } else { value.reduced() }
}

fn of_stored(edit document: Document, node: NodeId) -> Key {
  value = document.value(node)
  if value.form() == nodes.stored_text {
    hashed = hash_of_bytes(document.spelling(node))
    return stored(nodes.stored_text, document.memory.duplicate(value.blob()), hashed)
  }

  source = canonical(document.tree(node))
  checks.small_key(source) else of_spelling(edit document.memory, source)
}

// Spells a key that has several parts, or is a list or an object. Returns none if a part is
// missing.
pub fn spelling_at(edit document: Document, item: NodeId, routes: [Route]) -> List<u8>? {
  var spelling = List<u8>()
  for route in routes {
    node = try route.follow(document, item)
    part = if document.value(node).is_container() {
      source = canonical(document.tree(node))
      of_spelling(edit document.memory, source)
    } else {
      of_scalar(edit document, node)
    }

    spelling.put_le32(part.high)
    if part.is_stored() {
      spelling.put_le64(u64(document.memory.content(part.blob()).size))
      spelling.extend(document.memory.content(part.blob()))
    } else {
      spelling.put_le64(part.low)
    }

    discard(edit document.memory, part)
  }

  spelling
}

pub inline fn are_same(memory: Arena, a: Key, b: Key) -> Bool {
  claim result == (meaning(memory, a) == meaning(memory, b))

  if not b.is_stored() { return a == b }
  a.high == b.high and hash(a) == hash(b) and memory.content(a.blob()) == memory.content(b.blob())
}

pub inline fn discard(edit memory: Arena, key: Key) {
  if key.is_stored() { memory.discard(key.blob()) }
}
