// Ways to read and check the server's replies.
import server/scenarios { Reply }

fn expect_error(reply: Reply, status: Int, code: Str) {
  expect reply.status() == status and reply.text_at("error") == code
}

pub fn expect_bad_request(reply: Reply, code: Str) { expect_error(reply, 400, code) }
pub fn expect_forbidden(reply: Reply, code: Str) { expect_error(reply, 403, code) }
pub fn expect_conflict(reply: Reply, code: Str) { expect_error(reply, 409, code) }

pub fn expect_waits_for_approval(report: Reply) {
  expect report.text_at("status") == "waiting" and report.json_at("approvals") == "\{}"
  expect report.json_at("waiting_for")
    == `{"owner_consent":false,"reviewer_approval":true,"compatibility_with":[]}`
}

pub fn ids_in(listed: Reply) -> List<Text> {
  List.filled_by(listed.int_at("items.size"), i => listed.text_at("items.{i}.id"))
}

// Each entry as "who what", with a star if it's void.
pub fn summarize(listed: Reply) -> List<Text> {
  List.filled_by(listed.int_at("items.size"), i => {
    star = if listed.json_at("items.{i}.void") == "true" { "*" } else { "" }
    "{listed.text_at("items.{i}.by")} {listed.text_at("items.{i}.event.type")}{star}"
  })
}
