// Turns the reasons for refusing a request into responses.
import error { Error }
import json { Json }
import server/http { Request, Response }
import /src/catalog
import /src/parse/vocabulary { BadPhrase }
import /src/review
import /src/state { Lookalikes }
import /src/stock_list { BadList }

data Refusal is Json { error: Text, message: Text, about: List<Text> }

// Adds `about` to the library's format, for the codes or phrases that a refusal is about.
pub fn respond(request: Request, failure: Error) -> Response {
  (message, values) = failure.sentence() else return http.coded_errors(request, failure)
  about = values.map(((_, value)) => value)
  http.json(failure.status, json.encode(Refusal { error: failure.client_code(), message, about }))
}

fn refusal(status: u16, code: error.Sentence, message: Literal, about: [Text]) -> Error {
  error.with_sentence(error.new(status, code: code), message, about.map(value => ("about", value)))
}

pub fn of_phrase(problem: BadPhrase) -> Error {
  match problem {
    :blank(phrase) => refusal(400, "blank_phrase", "A phrase has no letters or digits.", [phrase])
    :two_meanings(phrase) => refusal(400, "two_meanings", "A phrase has two meanings.", [phrase])
    :bad_fragrance(name) => refusal(
      400,
      "bad_fragrance",
      "A fragrance has an unknown house or gender, or a mark that isn't its gender.",
      [name],
    )
  }
}

pub fn of_list(problem: BadList) -> Error {
  match problem {
    :repeated_code(code) => refusal(400, "repeated_code", "A code is on two lines.", [code])
    :too_many_pieces => refusal(413, "too_many_pieces", "The gift sets have too many pieces.", [])
  }
}

pub fn of_lookalikes(pair: Lookalikes) -> Error {
  refusal(
    409,
    "lookalikes",
    "Two lines in one family would be too vague to tell apart. Give their form, concentration and size.",
    [pair.first, pair.second],
  )
}

pub fn of_review(problem: review.Refusal) -> Error {
  match problem {
    :no_such_family(id) => refusal(404, "not_found", "There's no such family.", [id])
    :not_in_family(code) => refusal(409, "not_in_family", "A code isn't in this family.", [code])
    :one_sided => refusal(409, "one_sided", "A split has to move some codes, and leave some.", [])
    :nothing_to_join => refusal(400, "nothing_to_join", "A join needs another family.", [])
    :lookalikes(pair) => of_lookalikes(pair)
  }
}

pub fn of_commit(problem: catalog.Refusal) -> Error {
  match problem {
    :draft_changed => refusal(409, "draft_changed", "That isn't the draft's revision now.", [])
    :no_stock => refusal(409, "no_stock", "No stock list has been uploaded.", [])
  }
}
