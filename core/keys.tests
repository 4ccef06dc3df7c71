import json { Tree }
import ./checks { Rulebook }
import ./document as documents { root }
import ./keytables { Entry, Table }
import ./plan { compile }
import ./rules { Rule }
import ./symbols

// The values in one row are equal.
const rows: List<List<Text>> = [
  ["100", "100.00", "1e2", "100.0000000000000000000000"],
  ["0", "-0", "0.0", "0e99999999999999999999"],
  ["1e30", "1000000000000000000000000000000"],
  [`"1e+30"`],
  [`""`],
  [`"\u0000"`],
  [`"a text that's stored"`],
  [`"a text that's Stored"`],
  ["true"],
  ["false"],
  ["null"],
]

test "two scalars have the same key exactly when they're equal" {
  var document = Document.new(symbols.Symbols.new()), found = List<(Int, Key)>()
  for number, row in rows {
    for source in row {
      document.overwrite(root, try Tree.read_json(source))
      found.push((number, of_scalar(edit document, root)))
    }
  }

  for (row, key) in found {
    table = Table.of(document.memory, [Entry { low: key.low, high: key.high, holder: root }])
    for (other_row, other) in found {
      expect are_same(document.memory, key, other) == (row == other_row)
      expect (table.find(document.memory, other) is not none) == (row == other_row)
    }
  }
}

test "the parts of a key don't run together" {
  book = Rulebook.new([compile(Rule { name: "", check: :unique_by("/*", ["/0", "/1"]) })])
  :unique(routes) = book.checks[0].test else panic("that's the rule")
  long = "x".repeat(300)
  sources: List<Text> = [
    `["a", "bc"]`,
    `["ab", "c"]`,
    `[["a"], "bc"]`,
    "[\"{long}x\", \"{long}\"]",
    "[\"{long}\", \"x{long}\"]",
  ]
  var document = Document.new(book.index.symbols), spellings = Set<List<u8>>()
  for source in sources {
    document.overwrite(root, try Tree.read_json(source))
    expect spellings.add(try spelling_at(edit document, root, routes))
  }

  document.overwrite(root, try Tree.read_json("[1]"))
  expect spelling_at(edit document, root, routes) is none
  document.overwrite(root, :null)
  expect document.count_live() == 1
}
