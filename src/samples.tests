// Sample data that the tests share.
import json
import ./parse/vocabulary { Dictionary, Vocabulary }

pub fn gulf_vocabulary() -> Vocabulary { json.decode_strict<Vocabulary>(vocabulary_json) }
pub fn gulf_dictionary() -> Dictionary { Dictionary(gulf_vocabulary()) }

const vocabulary_json: [u8] = embed "../examples/vocabulary.json"
