// Reads a design that a test has in memory, by the calls that main makes for a file.
import /src/design { Design }
import /src/parser { Parser }

pub fn parse(text: Str) -> Design {
  var parser = Parser()
  for line in text.lines() { parser.add_line(line) }
  parser.finish()
}
