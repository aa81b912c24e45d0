// Each year's rules.
import json
import ../main { with_server }
import ./helpers/calls {
  Rules, add_publisher, decide, open_year, set_rules, try_to_set_rules, usual_rules,
}

with main

test "each year has its own rules, which can be changed" {
  with_server(() => {
    alder = add_publisher("Alder").client
    open_year(2027)
    open_year(2028)
    set_rules(2027, Rules { ..usual_rules(2027), min_resident_days: 365, countries: ["IE"] })
    expect alder.get("/years/2027").int_at("rules.min_resident_days") == 365
    expect alder.get("/years/2027").json_at("rules.countries") == `["IE"]`
    expect alder.get("/years").int_at("items.1.rules.min_resident_days") == 183
    expect alder.get("/years/2029").status() == 404
    expect alder.put("/years/2027", json.encode(usual_rules(2027))).status() == 403
  })
}

test "rules that no book could meet are refused" {
  with_server(() => {
    for wrong in [
      Rules { ..usual_rules(2027), published_from: "2027-04-01" },
      Rules { ..usual_rules(2027), resident_to: "2025-12-31" },
      Rules { ..usual_rules(2027), countries: [] },
      Rules { ..usual_rules(2027), countries: ["gb", "IE"] },
      Rules { ..usual_rules(2027), min_resident_days: 366 },
      Rules { ..usual_rules(2027), min_resident_days: -1 },
    ] {
      expect try_to_set_rules(2027, wrong).status() == 400
    }
  })
}

test "the rules' counts of entries and years are at most 1,000" {
  with_server(() => {
    for (count, status) in [(1000, 204), (1001, 400)] {
      for rules in [
        Rules { ..usual_rules(2020), base_entries: count },
        Rules { ..usual_rules(2020), entries_per_shortlisting: count },
        Rules { ..usual_rules(2020), lookback_years: count },
      ] {
        expect try_to_set_rules(2020, rules).status() == status
      }
    }
  })
}

test "a year that has no rules can't be decided, and has no entries to read" {
  with_server(() => {
    alder = add_publisher("Alder")
    expect decide(2020).status() == 404
    expect alder.client.get(alder.path(2020, "entries")).status() == 404
  })
}
