// How many entries a publisher may have in a year.
import json { Json }
import ./ownership { Imprint }
import ./rules { Rules, Year }

pub data Shortlisting { year: Year, title: Text, imprint: Imprint }

// A shortlisting that earns the publisher extra entries.
pub data Credit is Json { year: Year, title: Text, imprint_id: Int }

pub data Allowance { total: Int, base: Int, extra: Int, shortlistings: List<Credit> }
pub Allowance is Json

pub fn calculate(
  publisher_id: Int,
  year: Year,
  rules: Rules,
  shortlistings: [Shortlisting],
) -> Allowance {
  claim result.shortlistings.size == shortlistings.count(past => {
    year - rules.lookback_years <= past.year <= year - 1
      and past.imprint.owner_on(rules.closes_on) == publisher_id
  })

  claim result.total
    == rules.base_entries + rules.entries_per_shortlisting * result.shortlistings.size

  credits = shortlistings
    .filter(past => {
      0 < year - past.year <= rules.lookback_years
        and past.imprint.owner_on(rules.closes_on) == publisher_id
    })
    .map(past => Credit { year: past.year, title: past.title, imprint_id: past.imprint.id })
  extra = rules.entries_per_shortlisting * credits.size
  Allowance {
    total: rules.base_entries + extra,
    base: rules.base_entries,
    extra,
    shortlistings: credits,
  }
}

// Recording one more recent shortlisting raises its owner's allowance by one share, and nobody
// else's. So no shortlisting is lost or counted twice, however its imprint has been sold.
pub proof fn benefits_one_publisher(
  publisher_id: Int,
  year: Year,
  rules: Rules,
  others: [Shortlisting],
  added: Shortlisting,
  all: [Shortlisting],
) {
  require all == others + [added], year - rules.lookback_years <= added.year < year
  claim calculate(publisher_id, year, rules, all).total
      - calculate(publisher_id, year, rules, others).total
    == if publisher_id == added.imprint.owner_on(rules.closes_on) {
      rules.entries_per_shortlisting
    } else {
      0
    }
}
