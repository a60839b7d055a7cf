// partcheck FOLDER SCORE
import cli
import grants
import io
import system
import ./tree

// Checks the voices of a choral score.
data Options {
  folder: cli.File,  // the score folder, which is all that the XML parser can read
  score: Text,       // the name of a .musicxml, .xml or .mxl file in it
}

Options is cli.Cli { folder as "FOLDER", score as "SCORE" }

fn main() -> u8 {
  options = cli.read<Options>("partcheck") catch e { return cli.report(e) }
  root = tree.load(grants.readable(options.folder.path()), options.score) catch e {
    return io.report(2, "partcheck: {options.score}: {system.unquoted_line(e.message())}")
  }

  Console.print("Read a {root.tag}.")
  0
}
