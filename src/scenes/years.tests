// Each year's rules.
import json
import ../main { with_server }
import ./helpers/calls { Rules, add_publisher, open_year, set_rules, try_to_set_rules, usual_rules }

with main

test "each year has its own rules, which can be changed" {
  with_server(() => {
    alder = add_publisher("Alder").client
    open_year(2027)
    open_year(2028)
    set_rules(2027, Rules { ..usual_rules(2027), min_resident_days: 365, countries: ["IE"] })
    expect alder.get("/years/2027").int_at("rules.min_resident_days") == 365
    expect alder.get("/years/2027").json_at("rules.countries") == `["IE"]`
    expect alder.get("/years").int_at("items.1.rules.min_resident_days") == 183
    expect alder.get("/years/2029").status() == 404
    expect alder.put("/years/2027", json.encode(usual_rules(2027))).status() == 403
  })
}

test "rules that no book could meet are refused" {
  with_server(() => {
    for wrong in [
      Rules { ..usual_rules(2027), published_from: "2027-04-01" },
      Rules { ..usual_rules(2027), resident_to: "2025-12-31" },
      Rules { ..usual_rules(2027), countries: [] },
      Rules { ..usual_rules(2027), countries: ["gb", "IE"] },
      Rules { ..usual_rules(2027), min_resident_days: 366 },
      Rules { ..usual_rules(2027), min_resident_days: -1 },
    ] {
      expect try_to_set_rules(2027, wrong).status() == 400
    }
  })
}
