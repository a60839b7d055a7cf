// Asks Python's xml.etree.ElementTree to parse a score, in a sandbox. etree.py answers the port.
import grants

// One XML element. A document is its elements in order, each with its depth, so that nothing has
// to recurse on a tree before its depth has been checked.
pub data Node { depth: Size, tag: Text, attributes: List<(Text, Text)>, text: Text }

pub type ParseProblem = too_large | unreadable(Text)

pub port ElementTree {
  // The limits only let Python give up early. tree.stet enforces them on whatever comes back.
  parse(folder: grants.Readable, name: Str, max_elements: Int, max_bytes: Int) readonly within 120s
    -> ok(List<Node>) | failed(ParseProblem)
}
