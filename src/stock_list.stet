// A stock list, as a buyer uploads it.
import json { Json }
import unicode
import ./parse/reading { Reading }
import ./parse/vocabulary { Dictionary }

// Codes are compared exactly, so a stray space would make a known code look like a new one.
pub type Code = Text
  where 1 <= it.size <= 64 and unicode.trim(it).size == it.size,
    "must have 1 to 64 bytes, with no space at either end"

pub type Description = Text where it.size <= 400

pub data Line is Json { code: Code, description: Description }

pub type Lines = List<Line> where 1 <= it.size <= 20_000

// A piece takes about as much to store as a line, and one line can list a hundred.
const max_pieces = 20_000

pub type Entry { pub readonly description: Text, pub readonly reading: Reading }
  claim @reading.is_coherent()

pub type BadList = repeated_code(Text) | too_many_pieces

// Returns each line's reading by its code, in the order of the lines.
pub fn read(dictionary: Dictionary, lines: [Line]) -> Map<Text, Entry> {
  claim if succeeds {
    result.size == lines.size and every line in lines { result.has(line.code) }
  }

  // Each code gets its own line's description, and what was read from that.
  claim if succeeds {
    every line in lines {
      result.get(line.code) is some(entry)
        and entry.description == line.description
        and entry.reading == reading.read(dictionary, line.code, line.description)
    }
  }

  var stock = Map<Text, Entry>(), pieces = 0
  for Line { code, description } in lines {
    if stock.has(code) { fail BadList.repeated_code(code) }
    entry = Entry { description, reading: reading.read(dictionary, code, description) }
    pieces += entry.reading.contents.size
    if pieces > max_pieces { fail BadList.too_many_pieces }
    stock[code] = entry
  }

  stock
}
