// Reads the list of yarns in stock, which has a line such as `#b3202c Holly red` for each.

import ./color { Rgb }
import ./machine { max_count }

// Names are printed for the machine's operator, so they can't hold control characters.
pub type YarnName = Text where is_printable_name(it)

pub data Yarn { color: Rgb, name: YarnName }

pub type Stock = List<Yarn> where 1 <= it.size <= max_count

pub type StockError = bad_line(Int) | repeated_name(Int) | empty | too_many

pub StockError is Shown {
  fn text(self) -> Text {
    match self {
      :bad_line(line) => "line {line}: expected a color and a name, as in `#b3202c Holly red`"
      :repeated_name(line) => "line {line}: an earlier yarn has the same name"
      :empty => "no yarns are listed"
      :too_many => "a program can't name more than {max_count} yarns"
    }
  }
}

pub fn parse(text: Str) -> Stock fails StockError {
  claim never panics

  var yarns = List<Yarn>(), names = Set<Text>()
  for index, line in text.trim_prefix(byte_order_mark).lines() {
    if line.is_blank() { continue }
    yarn = parse_yarn(line.trim()) else fail :bad_line(index + 1)
    if names.has(yarn.name) { fail :repeated_name(index + 1) }
    names.add(yarn.name)
    yarns.push(yarn)
  }

  if yarns.is_empty() { fail :empty }
  if yarns.size > max_count { fail :too_many }
  yarns
}

const byte_order_mark = "\u{feff}"

fn parse_yarn(line: Str) -> Yarn? {
  first_word = try line.words().first()
  name = (try line.strip_prefix(first_word)).trim()
  Yarn { color: try Rgb.parse(first_word), name: try YarnName.of(name) }
}

fn is_printable_name(name: Str) -> Bool {
  not name.is_empty() and not name.chars.any(char => char.is_unsafe_to_print())
}
