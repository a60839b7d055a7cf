fn node(depth: Size, tag: Str) -> Node { Node { depth, tag, attributes: [], text: "" } }

fn chain(length: Size) -> List<Node> { List.filled_by(length, depth => node(depth, "a")) }

test "elements are nested by their depths" {
  root = build([node(0, "a"), node(1, "b"), node(2, "c"), node(1, "d")])
  expect root.children.map(child => child.tag) == ["b", "d"]
  expect root.children[0].has("c") and not root.has("c")
}

test "a tree may be 32 deep, and no deeper" {
  expect build(chain(32)).tag == "a"
  expect build(chain(33)) fails :too_deep
}

test "an answer that isn't one tree is refused" {
  expect build([]) fails :not_a_tree
  expect build([node(0, "a"), node(0, "b")]) fails :not_a_tree
  expect build([node(0, "a"), node(2, "b")]) fails :not_a_tree
}

test "too much text is refused, even if Python lets it through" {
  expect build([Node { ..node(0, "a"), text: "x".repeat(64_000_000) }]) fails :too_large
}

test "Python reads a real file, without fetching its DTD" {
  root = load(grants.readable("testdata"), "tiny.musicxml")
  expect root.tag == "score-partwise" and root.attribute("version") == "4.0"
  expect root.text_of("movement-title") == "Ave & Café"
}

test "a file that's missing is reported" {
  expect load(grants.readable("testdata"), "absent.musicxml") fails :unreadable(_)
}

test "a parser that doesn't answer is reported" {
  ElementTree.parse.answer_next(:timed_out)
  expect load(grants.readable("testdata"), "tiny.musicxml") fails :too_slow
}

test "a parser that breaks, or ignores the limits, gives no tree" {
  ElementTree.parse.answer_next(:malformed)
  expect load(grants.readable("testdata"), "tiny.musicxml") fails :not_a_tree
  ElementTree.parse.answer_next(:ok(chain(33)))
  expect load(grants.readable("testdata"), "tiny.musicxml") fails :too_deep
}
