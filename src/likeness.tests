import random

test "a title is shortened by its subtitle and then its article, unless that leaves it blank" {
  (title, short) = each(
    ("The Glass Road: A Novel", "Glass Road"),
    ("A West (Poems): Selected", "West"),
    ("aN Echo: One (Two)", "Echo"),
    (" THE\u{a0}Road", "Road"),
    ("The A Team", "A Team"),
    ("Theory", "Theory"),
    ("A-Z", "A-Z"),
    ("Under the Sea", "Under the Sea"),
    ("The: A Novel", "The"),
    ("A (Novel)", "A"),
    ("(Un)done: A Novel", "(Un)done: A Novel"),
    (" : The End", ": The End"),
  )
  expect shorten(title) == short
}

test "no title is shortened to nothing" (title: Text) {
  expect shorten(title).is_empty() == unicode.trim(title).is_empty()
}

// Unicode's control characters, and those that it says to show as nothing, apart from spaces.
fn invisible_chars() -> List<Char> {
  List.filled_by(0x110000, code => code).filter_map(code => Char.of(u32(code))).filter(char => {
    (unicode.category(char) is :control or unicode.is_default_ignorable(char))
      and not char.is_space()
  })
}

test "no invisible character changes a short title, wherever it is" {
  title = each("The Ox: B", " An  Ox (B)", "A: B", "The ", "(U)n: B", ": B", "Theo")
  (short, invisible) = (short_title(title), invisible_chars())
  for at in 0..=title.size {
    expect invisible.filter(char => short_title("{title[..at]}{char}{title[at..]}") != short) == []
  }
}

test "a tab or a line break still ends an article" {
  expect short_title("The{each("\t", "\n", "\u{85}")}Ox") == short_title("Ox")
}

// If this changed, nothing from a decided year would look like an entry again.
test "short titles keep the form in which they're stored" {
  expect short_title("The Salt & the Sea’s Edge: A Novel") == "53fe1cf16de486b2c4758ada3b48fa58"
}

fn share_a_feature(a: [Feature], b: [Feature]) -> Bool { a.any(feature => b.has(feature)) }

test "authors are alike if they're equal, or share a word of two letters" {
  (one, other, are_alike) = each(
    ("Mary Ash", "Ash, Mary J.", true),
    ("Kit Orr", "K.Orr", true),
    ("Bo Day", "BO Lee", true),
    ("Jo Nesbø", "J. Nesbo", true),
    ("Ann Lee-Roe", "Al\tRoe", true),
    ("Pat O´Brien", "Al O’Brien", true),
    ("Al Har\u{ad}ley", "Bo Harley", true),
    ("王小明", "王小明 著", true),
    ("A. B.", "AB", true),
    ("Mary Ash", "maryash", true),
    ("?", "?", true),
    ("Mary Ash", "Maryash Lee", false),
    ("A. B.", "AB Lee", false),
    ("Mary Ash", "Rosemary Ashe", false),
    ("J. Ash", "J. Roe", false),
    ("E\u{301}. Ash", "É. Roe", false),
    ("Unit 47", "Agent 47", false),
    ("Ann & Bo", "Cy & Di", false),
    ("?", "!", false),
  )
  salt = short_title("Salt")
  expect share_a_feature(features(salt, [one]), features(salt, ["Zed", other])) == are_alike
  expect not share_a_feature(features(salt, [one]), features(short_title("Tide"), [other]))
}

test "the search finds the first twenty that comparing every pair does" (seed: u64) {
  var rng = random.new(seed)
  book_count = 1 + rng.below(12)
  cards = List.filled_by(rng.below(90), _ => Card {
    features: Set.of(List.filled_by(rng.below(4), _ => "{rng.below(6)}")).keys(),
    book: rng.below(book_count),
  })

  pairs: List<(Size, Size)> =
    List.filled_by(rng.below(12), _ => (rng.below(book_count), rng.below(book_count)))
  all: List<Size> = List.filled_by(cards.size, at => at)
  for at, found in search(cards, Set.of(pairs), all) {
    own = cards[at]
    expect found
      == all
        .filter(i => {
          share_a_feature(own.features, cards[i].features)
            and own.book != cards[i].book
            and not pairs.any(((a, b)) => [a, b].sorted() == [own.book, cards[i].book].sorted())
        })
        .first_items(20)
  }
}
