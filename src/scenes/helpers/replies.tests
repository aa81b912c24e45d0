// Reads a publisher's results, or a refused decision's message, into values that are easy to
// compare.
import json
import server/scenarios { Reply }
import ../../assessment

// For each entry in order of rank, "eligible" or the codes of its reasons.
pub fn outcomes(report: Str) -> List<Text> {
  json.decode<assessment.Report>(report).entries.map(one => {
    expect one.is_eligible == one.reasons.is_empty()
    if one.is_eligible { "eligible" } else { one.reasons.map(reason => reason.code).join(" ") }
  })
}

// For each entry in order of rank, "eligible", or each reason's code and any `same_as`.
pub fn explained(report: Str) -> List<Text> {
  json.parse(report).at("entries").items().map(line => {
    reasons = line.at("reasons").items().map(reason => {
      code = reason.at("code").text()
      if reason.get("same_as") is some(record) { "{code} {record.json()}" } else { code }
    })

    if reasons.is_empty() { "eligible" } else { reasons.join(" ") }
  })
}

pub fn numbers_in(refusal: Reply) -> List<Int> {
  refusal.text_at("error").words().filter_map(word => word.trim_chars(ascii_set(",;.")).to_int())
}

// The year, publisher and rank of each entry that a `shortlisted_twice` names.
pub fn entries_named_by(refusal: Reply) -> List<(Int, Int, Int)> {
  expect refusal.status() == 409 and refusal.text_at("code") == "shortlisted_twice"
  numbers = numbers_in(refusal)
  numbers[2..].chunks(3).map(place => (place[0], place[1], place[2]))
}

// Each entry and finding that a `shortlisted_twice` names, in its words.
pub fn links_named_by(refusal: Reply) -> List<Text> {
  expect refusal.status() == 409 and refusal.text_at("code") == "shortlisted_twice"
  message = refusal.text_at("error")
  (_, chain) = message.trim_suffix(".").cut(':')
  (chain else return []).split(';').map(link => Text(link.trim()))
}

// The publisher and rank of the disputed entry, and then of the one with the earliest date.
pub fn dispute_named_by(refusal: Reply) -> List<Int> {
  expect refusal.status() == 409 and refusal.text_at("code") == "disputed"
  numbers_in(refusal)
}
