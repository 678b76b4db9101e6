// The JSON that a scene sends.
import json

pub const no_roles = `{}`
pub const conservator = `{"conservator":true}`
pub const reviewer = `{"reviewer":true}`
pub const both_roles = `{"conservator":true,"reviewer":true}`

pub fn name_json(name: Str) -> Text { json.object().put("name", name).finish() }

pub fn scope_json(
  regions: [Str],
  reversible: Bool = true,
  method: Str = "Surface clean",
  materials: List<Text> = ["water"],
) -> Text {
  json.object()
    .put("method", method)
    .put("materials", materials)
    .put("regions", regions)
    .put("reversible", reversible)
    .finish()
}

pub fn consent_json(consents: Bool, revision: Int = 1) -> Text {
  json.object().put("revision", revision).put("consents", consents).finish()
}

pub fn approval_json(approves: Bool, revision: Int = 1) -> Text {
  json.object().put("revision", revision).put("approves", approves).finish()
}

pub fn compatibility_json(other: Str, compatible: Bool, revisions: (Int, Int) = (1, 1)) -> Text {
  json.object()
    .put("revision", revisions.0)
    .object("other", json.object().put("step", other).put("revision", revisions.1))
    .put("compatible", compatible)
    .finish()
}

pub fn begin_json(revision: Int = 1) -> Text { json.object().put("revision", revision).finish() }

pub fn end_json(completed: Bool, note: Str = "Grime removed") -> Text {
  json.object().put("completed", completed).put("note", note).finish()
}
