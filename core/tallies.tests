import json { Tree }
import ./checks { Rulebook }
import ./document as documents { root }
import ./plan { compile }
import ./rules { Rule }

test "tallies in one scope leave each other alone, and leave nothing behind" {
  book = Rulebook.new([
    compile(Rule { name: "sum", check: :sum("/*", []) }),
    compile(Rule { name: "count", check: :count("/*", []) }),
  ])

  (summing, counting) = (book.checks[0], book.checks[1])
  var document = Document.new(book.index.symbols), tallies = Tallies.new()
  document.overwrite(root, try Tree.read_json(`[null, 1e30, 2.50, -1e30, 1]`))
  for item in document.children(root) {
    tallies.change_sum(edit document, root, summing, item, :entering)
    recount(edit document, root, counting, :entering)
  }

  var sums = List<Text>()
  for at, item in document.children(root) {
    sums.push(match tallies.sum(document, root, summing) {
      :small(small) => small.reduced().text()
      :large(large) => large.text()
      :unusable => "none"
    })

    expect count(document, root, counting) == 5 - at
    tallies.change_sum(edit document, root, summing, item, :leaving)
    recount(edit document, root, counting, :leaving)
  }

  expect sums
    == ["none", "3.5", "-999999999999999999999999999996.5", "-999999999999999999999999999999", "1"]
  document.overwrite(root, :null)
  expect tallies.count_live() == 0 and document.count_live() == 1
}
