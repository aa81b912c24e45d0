// Saves what later years need to know of a decided year's entries, including the refused ones.
// history.stet searches it.
import sql { Row }
import time { Date }
import server/db { Tx }
import ./access { Admin }
import ./assessment { Assessment }
import ./likeness { ShortTitle }
import ./marks { Mark }
import ./rules { Year }

pub data MarkRow { mark: Mark, entry_id: Int, published_on: Date, eligible_in: Year? }
pub MarkRow is Row

pub data ShortTitleRow { short_title: ShortTitle, entry_id: Int }
pub ShortTitleRow is Row

// `titles` has one for each verdict.
pub fn save(edit tx: Tx, admin: Admin, year: Year, assessed: Assessment, titles: [ShortTitle]) {
  mark_rows = assessed.verdicts.flat_map(verdict => {
    published_on = verdict.submission.entry.earliest_edition()
    eligible_in: Year? = if verdict.is_eligible() { year } else { none }
    assessed.marks_of(verdict).map(mark => {
      MarkRow { mark, entry_id: verdict.submission.id, published_on, eligible_in }
    })
  })

  title_rows = List.filled_by(assessed.verdicts.size, at => {
    ShortTitleRow { short_title: titles[at], entry_id: assessed.verdicts[at].submission.id }
  })

  _ = tx.insert_all(access.edit_entry_marks(admin), mark_rows)
  _ = tx.insert_all(access.edit_short_titles(admin), title_rows)
}
