// A helper for the tests of the rules.
import time { Date }

pub fn date(text: Str) -> Date { Date.parse(text) else panic("a test's date is valid") }
