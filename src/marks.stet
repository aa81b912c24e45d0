// A mark is something that a book is recognized by: an edition's ISBN, or its title together with
// one of its authors. Decided years' marks are stored, so a change to how they're made needs a
// migration, as respelling.stet says.
import codec
import sha256
import text_search
import unicode
import ./isbn { Isbn }

pub type Mark = Text

pub fn of_isbn(number: Isbn) -> Mark { "isbn:{number}" }

pub fn of_title(title: Str, author: Str) -> Mark { of_hashes(hash(title), hash(author)) }

// Returns one for each author.
pub fn of_authors(title: Str, authors: [Str]) -> List<Mark> {
  claim result.size == authors.size
  claim every at, author in authors { result[at] == of_title(title, author) }

  title_hash = hash(title)
  authors.map(author => of_hashes(title_hash, hash(author)))
}

fn of_hashes(title: Str, author: Str) -> Mark { "title:{title}:{author}" }

// A long title wouldn't fit in an index.
pub fn hash(name: Str) -> Text { codec.hex(sha256.sha256(plain(name))[..16]) }

// Leaves out what often differs between editions: case, accents, spaces and punctuation.
pub fn plain(name: Str) -> Text {
  var letters = "", signs = ""
  for char in unicode.fold_full(spell_out(name)).chars {
    if is_accent(char) or char.is_space() or is_invisible(char) { continue }
    if char == '&' {
      letters.add("and")
    } else if is_sign(char) {
      signs.push_char(char)
    } else {
      letters.push_char(char)
    }
  }

  // Unicode can't split the accent from a letter such as ø or ł, but this knows its plain form.
  folded = text_search.fold(letters)

  // A title such as "?" has nothing else to go by.
  if folded.is_empty() { signs } else { folded }
}

// Returns the plain form of each word. Spaces and signs separate words.
pub fn plain_words(name: Str) -> List<Text> {
  spelled_out = spell_out(name)
  words = unicode.split_where(spelled_out, char => char.is_space() or is_sign(char))
  words.map(word => plain(word)).filter(word => not word.is_empty())
}

// Splits accents from their letters, and writes a symbol such as № in the letters that it stands
// for. A sign of ownership isn't part of the name, so it stays a symbol.
fn spell_out(name: Str) -> Text {
  var spelled = "", rest = name
  while not rest.is_empty() {
    (run, after_run) = unicode.split_prefix_where(rest, char => not is_ownership_sign(char))
    (signs, after_signs) = unicode.split_prefix_where(after_run, char => is_ownership_sign(char))
    spelled.add(unicode.nfkd(run))
    spelled.add(signs)
    rest = after_signs
  }

  spelled
}

// Unicode would spell these out, though it doesn't © or ®.
fn is_ownership_sign(char: Char) -> Bool { char is '™' | '℠' | 'Ⓒ' | 'ⓒ' | 'Ⓡ' | 'ⓡ' }

// Other scripts' marks are part of the spelling, as are the two that voice Japanese kana.
fn is_accent(char: Char) -> Bool {
  unicode.category(char) is :nonspacing_mark
    and unicode.script(char) is :inherited | :cyrillic | :hebrew | :arabic
    and char is not '\u{3099}' | '\u{309a}'
}

// Leaves out invisible characters, and keeps spaces.
pub fn as_seen(name: Str) -> Text {
  unicode.split_where(name, char => is_invisible(char)).join("")
}

// A tab or a line break is a space, though it's a control character too.
fn is_invisible(char: Char) -> Bool {
  (unicode.category(char) is :control and not char.is_space()) or unicode.is_default_ignorable(char)
}

// Unicode counts some apostrophes, such as the ʻ of Hawaiʻi, as letters.
fn is_sign(char: Char) -> Bool {
  unicode.is_punctuation_or_symbol(char) or char is '\u{2b9}'..='\u{2ff}'
}

test "a title's mark ignores how it was typed" {
  title = each(
    "SALT & THE SEA’S EDGE",
    " Salt and the Sea's Edge.",
    "Salt and\u{2028}the Seas\u{200b} Edge",
  )
  author = each("E.J. Brontë", "e j bronte", "E. J.\u{a0}Bronte\u{308}")
  expect of_title(title, author) == of_title("Salt and the Sea's Edge", "E. J. Bronte")
}

// If this changed, no book from a decided year would be recognized again.
test "marks keep the form in which they're stored" {
  expect of_title("Salt & the Sea’s Edge", "E. J. Brontë")
    == "title:53fe1cf16de486b2c4758ada3b48fa58:6acc2ae02024c7baa88cb68e03d0fc83"
  expect of_isbn(Isbn.read("0-8044-2957-X") else panic("it's valid")) == "isbn:9780804429573"
}

test "other titles and other authors have other marks" {
  expect of_title("Salt", "Ann Lee") != of_title("Salt", "Ann Leigh")
  expect of_title("Salt 1", "Ann Lee") != of_title("Salt 2", "Ann Lee")
  expect of_title("Salt Ann", "Lee") != of_title("Salt", "Ann Lee")
  expect of_title("?", "Ann Lee") != of_title("!", "Ann Lee")
  expect of_title("कल", "Ann Lee") != of_title("काल", "Ann Lee")
}
