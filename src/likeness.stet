// Which records look like an entry. That's only a warning: looking alike never joins books.
import unicode
import ./marks

// ## Titles and names

// Two are equal if the short titles are. Decided years' are stored, so a change to how they're made
// needs a migration, as respelling.stet says.
pub type ShortTitle = Text

pub fn short_title(title: Str) -> ShortTitle { marks.hash(shorten(title)) }

const subtitle_starts = ascii_set(":(")

// Drops a subtitle and then a leading article, each unless it would leave nothing.
fn shorten(title: Str) -> Str {
  whole = unicode.trim(title)
  cut = unicode.trim(whole[..whole.find_in(subtitle_starts) else whole.size])
  main = if cut.is_empty() { whole } else { cut }

  (first, rest) = unicode.split_prefix_where(main, char => not char.is_space())
  is_article = ["the", "a", "an"].any(article => first.equals_no_case_ascii(article))
  if is_article and not rest.is_empty() { unicode.trim(rest) } else { main }
}

// A short title, with an author's whole name or one word of it. Records look alike if they share
// one.
pub type Feature = Text

// Each is listed once.
pub fn features(title: ShortTitle, authors: [Text]) -> List<Feature> {
  var found = Set<Feature>()
  for author in authors {
    found.add("{title} name {marks.plain(author)}")
    for word in marks.plain_words(author) {
      if word.chars.filter(char => unicode.is_letter(char)).size >= 2 {
        found.add("{title} word {word}")
      }
    }
  }

  found.keys()
}

// ## The search

// All that it needs to know of a record.
pub data Card { features: List<Feature>, book: Size }

// The two books of each finding of "different".
pub type Apart = Set<(Size, Size)>

pub const most_shown = 20

// For each of the `asked` cards, returns the positions of its first few unsettled lookalikes.
pub fn search(cards: [Card], apart: Apart, asked: [Size]) -> List<List<Size>> {
  by_feature = index(cards)
  asked.map(at => lookalikes_of(cards[at], cards, apart, by_feature))
}

// Lists the cards that have each feature, in order.
fn index(cards: [Card]) -> Map<Feature, List<Size>> {
  var by_feature = Map<Feature, List<Size>>()
  for at, card in cards {
    for feature in card.features { by_feature.get_or_insert(feature, []).push(at) }
  }

  by_feature
}

// Thousands of records may share a feature, so this only looks as far as the first few of each.
fn lookalikes_of(
  own: Card,
  cards: [Card],
  apart: Apart,
  by_feature: Map<Feature, List<Size>>,
) -> List<Size> {
  var found = List<Size>()
  for feature in own.features {
    sharing = by_feature.get(feature) else panic("each feature is indexed")
    found.append(first_unsettled(own.book, sharing, cards, apart))
  }

  Set.of(found).keys().sorted().first_items(most_shown)
}

fn first_unsettled(book: Size, sharing: [Size], cards: [Card], apart: Apart) -> List<Size> {
  var found = List<Size>()
  for at in sharing {
    other = cards[at].book
    if other == book or apart.has((book, other)) or apart.has((other, book)) { continue }
    found.push(at)
    if found.size == most_shown { break }
  }

  found
}
