// Which records look like an entry. That's only a warning: looking alike never joins books.
import unicode
import ./marks

// ## Titles and names

// Two are equal if the short titles are. Decided years' are stored, so a change to how they're made
// needs a migration, as respelling.stet says.
pub type ShortTitle = Text

pub fn short_title(title: Str) -> ShortTitle { marks.hash(shorten(marks.as_seen(title))) }

const subtitle_starts = ascii_set(":(")

// Drops a subtitle and then a leading article, each unless it would leave nothing.
fn shorten(title: Str) -> Str {
  whole = unicode.trim(title)
  cut = unicode.trim(whole[..whole.find_in(subtitle_starts) else whole.size])
  main = if cut.is_empty() { whole } else { cut }

  (first, rest) = unicode.split_prefix_where(main, char => not char.is_space())
  is_article = ["the", "a", "an"].any(article => first.equals_no_case_ascii(article))
  if is_article and not rest.is_empty() { unicode.trim(rest) } else { main }
}

// A short title, with an author's whole name or one word of it. Records look alike if they share
// one.
pub type Feature = Text

// Each is listed once.
pub fn features(title: ShortTitle, authors: [Text]) -> List<Feature> {
  var found = Set<Feature>()
  for author in authors {
    found.add("{title} name {marks.plain(author)}")
    for word in marks.plain_words(author) {
      if word.chars.filter(char => unicode.is_letter(char)).size >= 2 {
        found.add("{title} word {word}")
      }
    }
  }

  found.keys()
}

// ## The search

// All that it needs to know of a record.
pub data Card { features: List<Feature>, book: Size }

// The two books of each finding of "different".
pub type Apart = Set<(Size, Size)>

pub const most_shown = 20

// For each of the `asked` cards, returns the positions of its first few unsettled lookalikes.
pub fn search(cards: [Card], apart: Apart, asked: [Size]) -> List<List<Size>> {
  require every at in asked { at < cards.size }
  claim result.size == asked.size
  claim every i, like in result { lists_unsettled(like, cards[asked[i]], cards, apart) }

  by_feature = index(cards)
  asked.map(at => lookalikes_of(cards[at], cards, apart, by_feature))
}

// Lists the cards that have each feature, in order.
fn index(cards: [Card]) -> Map<Feature, List<Size>> {
  claim is_index_of(result, cards)

  var by_feature = Map<Feature, List<Size>>()
  for at, card in cards {
    invariant is_index_of(by_feature, cards[..at])

    for k, feature in card.features {
      invariant every key, listed in by_feature {
        every i in listed { i <= at and cards[i].features.has(key) }
      }

      invariant every i in 0..at {
        every key in cards[i].features { by_feature.get(key) is some(listed) and listed.has(i) }
      }

      invariant every key in card.features[..k] {
        by_feature.get(key) is some(listed) and listed.has(at)
      }

      by_feature.get_or_insert(feature, []).push(at)
    }
  }

  by_feature
}

// Thousands of records may share a feature, so this only looks as far as the first few of each.
fn lookalikes_of(
  own: Card,
  cards: [Card],
  apart: Apart,
  by_feature: Map<Feature, List<Size>>,
) -> List<Size> {
  proved require is_index_of(by_feature, cards)
  claim lists_unsettled(result, own, cards, apart)

  var found = Set<Size>()
  for k, feature in own.features {
    invariant every at in found { at < cards.size and is_unsettled(own, cards[at], apart) }
    invariant found.size > 0 or every key in own.features[..k] {
      every other in cards {
        if other.features.has(key) { is_settled(own.book, other.book, apart) }
      }
    }

    sharing = by_feature.get(feature) else panic("each feature is indexed")
    found.extend(first_unsettled(own.book, sharing, cards, apart))
  }

  found.keys().sorted().first_items(most_shown)
}

fn first_unsettled(book: Size, sharing: [Size], cards: [Card], apart: Apart) -> List<Size> {
  proved require every at in sharing { at < cards.size }
  claim every at in result {
    sharing.has(at) and not is_settled(book, cards[at].book, apart)
  }

  claim result.size > 0 or every at in sharing { is_settled(book, cards[at].book, apart) }

  var found = List<Size>()
  for at in sharing {
    other = cards[at].book
    if other == book or apart.has((book, other)) or apart.has((other, book)) { continue }
    found.push(at)
    if found.size == most_shown { break }
  }

  found
}

// ## What the claims mean

spec fn is_settled(one: Size, other: Size, apart: Apart) -> Bool {
  one == other or apart.has((one, other)) or apart.has((other, one))
}

spec fn is_unsettled(one: Card, other: Card, apart: Apart) -> Bool {
  (any feature in one.features { other.features.has(feature) })
    and not is_settled(one.book, other.book, apart)
}

// It has only unsettled lookalikes, and it's only empty if there's none.
spec fn lists_unsettled(like: [Size], own: Card, cards: [Card], apart: Apart) -> Bool {
  (every at in like { at < cards.size and is_unsettled(own, cards[at], apart) })
    and (like.size > 0 or every other in cards { not is_unsettled(own, other, apart) })
}

spec fn is_index_of(by_feature: Map<Feature, List<Size>>, cards: [Card]) -> Bool {
  (every key, listed in by_feature {
    every at in listed { at < cards.size and cards[at].features.has(key) }
  })
    and every at, card in cards {
      every key in card.features { by_feature.get(key) is some(listed) and listed.has(at) }
    }
}
