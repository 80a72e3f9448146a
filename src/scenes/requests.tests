// The people who call the server in a scene, and the changes that they ask for.
import json { Json }
import server/scenarios { Reply, TestClient, as_user }
import /src/parse/vocabulary { Vocabulary }
import /src/samples { gulf_vocabulary }

pub fn buyer() -> TestClient {
  as_user("badr").with_header("authorization", "Bearer [REDACTED]")
}

pub fn merchandiser() -> TestClient {
  as_user("mona").with_header("authorization", "Bearer [REDACTED]")
}

// Unlike the server's own type, this can hold a line that has to be refused.
data SentLine is Json { code: Text, description: Text }

// Each row is a code and its description.
pub fn upload_body(rows: [(Str, Str)], vocabulary: Vocabulary = gulf_vocabulary()) -> Text {
  lines = rows.map(((code, description)) => SentLine { code, description })
  json.object().put("vocabulary", vocabulary).put("lines", lines).finish()
}

// An upload that may be refused, or get no reply.
pub fn try_upload(rows: [(Str, Str)], vocabulary: Vocabulary = gulf_vocabulary()) -> Reply {
  buyer().put("/stock", upload_body(rows, vocabulary))
}

// An upload that has to go through.
pub fn upload(rows: [(Str, Str)], vocabulary: Vocabulary = gulf_vocabulary()) -> Reply {
  reply = try_upload(rows, vocabulary)
  expect reply.status() == 200
  reply
}

// The id of the code's family.
pub fn family_of(code: Str) -> Text { buyer().get("/stock/{code}").text_at("family") }

pub fn split_off(family: Str, code: Str) -> Reply {
  merchandiser().post("/families/{family}/split", json.object().put("codes", [code]).finish())
}

pub fn join(family: Str, others: [Text]) -> Reply {
  merchandiser().post("/families/{family}/join", json.object().put("families", others).finish())
}

// Returns the family's id.
pub fn rename_family_of(code: Str, name: Str) -> Text {
  body = json.object().put("name", name).finish()
  merchandiser().patch("/families/{family_of(code)}", body).text_at("id")
}

pub fn commit(reviewed: Int) -> Reply {
  merchandiser().post("/catalog", json.object().put("revision", reviewed).finish())
}
