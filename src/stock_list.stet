// A stock list, as a buyer uploads it.
import json { Json }
import unicode

// Codes are compared exactly, so a stray space would make a known code look like a new one.
pub type Code = Text
  where 1 <= it.size <= 64 and unicode.trim(it).size == it.size,
    "must have 1 to 64 bytes, with no space at either end"

pub type Description = Text where it.size <= 400

pub data Line is Json { code: Code, description: Description }

pub type Lines = List<Line> where 1 <= it.size <= 20_000
