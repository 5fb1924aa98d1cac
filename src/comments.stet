// Takes the comment off a line, and refuses a web color that would pass for one.
import ./values { complaint }

const letters_and_digits = ascii_set_where(c => c.is_letter() or c.is_digit())
const hex_digits = ascii_set("0123456789abcdefABCDEF")

// True if the line has a web color from `start` to `end`, by the rule in README.md.
spec fn is_web_color(line: [u8], start: Int, end: Int) -> Bool {
  line.find('#') == start
    and (any at in 0..start { not line[at].is_space() })
    and 3 <= end - (start + 1) <= 8
    and end <= line.size
    and (every at in start + 1..end { line[at] is '0'..='9' | 'a'..='f' | 'A'..='F' })
    and (end == line.size or not (line[end].is_letter() or line[end].is_digit()))
}

pub spec fn has_web_color(line: [u8]) -> Bool {
  any start in 0..line.size {
    any end in 0..=line.size { is_web_color(line, start, end) }
  }
}

// Returns a line's words up to its comment. A web color isn't taken for a comment, since the rest
// of its line is often still good, and would silently mean something else.
pub fn words_of(line: Str) -> List<Str> {
  claim fails == has_web_color(line)
  claim if succeeds { result == line.cut('#').0.word_list() }

  (content, comment) = line.cut('#')
  if comment is some(rest) and not content.trim().is_empty() {
    run = rest[..rest.skip(0, letters_and_digits)]
    if 3 <= run.size <= 8 and run.skip(0, hex_digits) == run.size {
      prove is_web_color(line, content.size, content.size + 1 + run.size)
      advice = "name inks and tones instead, or put a space after the # for a comment"
      fail complaint("#{run} is a web color: {advice}")
    }
  }

  content.words().list()
}
