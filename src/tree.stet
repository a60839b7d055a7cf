// The score as a plain XML tree, of limited size and depth.
import grants
import ./etree { ElementTree, Node }

pub const max_elements = 1_000_000
pub const max_bytes = 64_000_000
pub const max_depth = 32

pub data Element {
  tag: Text,
  attributes: List<(Text, Text)> = [],
  text: Text = "",
  children: List<Element> = [],
}

pub fn Element.attribute(self, name: Str) -> Str? {
  at = try @attributes.find_where(pair => pair.0 == name)
  @attributes[at].1.trim()
}

pub fn Element.child(self, tag: Str) -> read Element? {
  @children.first_where(child => child.tag == tag)
}

pub fn Element.has(self, tag: Str) -> Bool { @children.any(child => child.tag == tag) }

pub fn Element.text_of(self, tag: Str) -> Str? { (try @child(tag)).text.trim() }

// MusicXML's numbers are decimals, and some programs write 1 as 1.0.
pub fn whole_number(text: Str?) -> Int? {
  (whole, fraction) = (try text).cut('.')
  if (fraction else "").trim_chars("0").is_empty() { whole.to_int() } else { none }
}

pub type TreeError = too_large | too_deep | not_a_tree | too_slow | unreadable(Text)

pub fn TreeError.message(self) -> Text {
  match self {
    :too_large => "it has over {max_elements.with_commas()} elements or {max_bytes / 1_000_000} MB"
    :too_deep => "its elements are nested more than {max_depth} deep"
    :not_a_tree => "the XML parser didn't return a tree"
    :too_slow => "the XML parser took too long"
    :unreadable(reason) => reason
  }
}

// These are README.md's numbers. The root has depth 0.
spec fn are_within_limits(nodes: [Node]) -> Bool {
  bytes = nodes.sum(node => {
    node.tag.size + node.text.size + node.attributes.sum(pair => pair.0.size + pair.1.size)
  })

  nodes.size <= 1_000_000 and bytes <= 64_000_000 and every node in nodes { node.depth < 32 }
}

pub fn load(folder: grants.Readable, name: Str) -> Element {
  // Whatever Python returns, it's used only if it's within the limits.
  claim if succeeds {
    any ElementTree.parse(_, _, _, _) returned :ok(nodes) { are_within_limits(nodes) }
  }

  match ElementTree.parse(folder, name, max_elements, max_bytes) {
    :ok(nodes) => build(nodes)
    :failed(:too_large) => fail TreeError.too_large
    :failed(:unreadable(reason)) => fail TreeError.unreadable(reason)
    :timed_out | :canceled => fail TreeError.too_slow
    :malformed => fail TreeError.not_a_tree
  }
}

fn byte_count(node: Node) -> Int {
  node.tag.size + node.text.size + node.attributes.sum(pair => pair.0.size + pair.1.size)
}

fn check_limits(nodes: [Node]) {
  claim succeeds == are_within_limits(nodes)

  if nodes.size > max_elements or nodes.sum(byte_count) > max_bytes { fail TreeError.too_large }
  if nodes.any(node => node.depth >= max_depth) { fail TreeError.too_deep }
}

pub fn build(take nodes: List<Node>) -> Element {
  claim if succeeds { are_within_limits(old nodes) }

  check_limits(nodes)
  var open = List<Element>()  // The path from the root to the latest element.
  for node in take nodes {
    is_second_root = node.depth == 0 and not open.is_empty()
    if is_second_root or node.depth > open.size { fail TreeError.not_a_tree }
    close_down_to(edit open, node.depth)
    open.push(Element {
      tag: take node.tag,
      attributes: take node.attributes,
      text: take node.text,
    })
  }

  close_down_to(edit open, 1)
  open.pop() else fail TreeError.not_a_tree
}

fn close_down_to(edit open: List<Element>, depth: Int) {
  while open.size > depth {
    finished = open.remove(open.size - 1)
    open[open.size - 1].children.push(finished)
  }
}
