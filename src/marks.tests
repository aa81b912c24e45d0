// README.md and NOTES.md say which spellings of a title or a name are equal. These try whole
// alphabets.
import random
import unicode

fn chars_in(first: Int, last: Int) -> List<Char> {
  var chars = List<Char>()
  for code in first..=last {
    if Char.of(u32(code)) is some(char) { chars.push(char) }
  }

  chars
}

fn are_alike(a: Str, b: Str) -> Bool { of_title("a{a}z", "Ann") == of_title("a{b}z", "Ann") }

test "no letter of any alphabet differs from its capital or its small form" {
  cased = chars_in(0, 0x1ffff).filter(char => unicode.is_upper(char) or unicode.is_lower(char))
  expect cased.map(char => "{char}").filter(letter => {
    not are_alike(letter, unicode.upper(letter)) or not are_alike(letter, unicode.lower(letter))
  }) == []
}

test "each letter is the same as what's typed for it on a keyboard that lacks it" {
  (written, typed) = each(
    ("àâæçéèêëîïôœùûüÿ", "aaaeceeeeiiooeuuuy"),  // French
    ("äöüßáíñóúãõ", "aoussainouao"),             // German, Spanish and Portuguese
    ("æøåðý", "aeoady"),                         // The Nordic languages
    ("áčđŋšŧž", "acdnstz"),                      // Sami
    ("ąćęłńóśźż", "acelnoszz"),                  // Polish
    ("ďěňřťůľĺŕőű", "denrtullrou"),              // Czech, Slovak and Hungarian
    ("āēģīķļņūėįų", "aegiklnueiu"),              // Latvian and Lithuanian
    ("ășțğışəċġħż", "astgisecghz"),              // Romanian, Turkish, Azeri and Maltese
    ("ŵŷẁḃḋṁ", "wywbdm"),                        // Welsh and Irish
    ("đơưặễộ", "douaeo"),                        // Vietnamese
    ("ɓɗƙƴẹọṣɛɔ", "bdkyeoseo"),                  // Hausa, Yoruba and Akan
    ("’‘`´ʼʻʹʾʿ", "'"),                          // Apostrophes, some of which count as letters
  )
  expect are_alike(written, typed)
}

test "no accent counts, nor a vowel mark that Hebrew and Arabic may leave out" {
  (first, last) = each(
    (0x300, 0x344),  // U+0345 is a Greek iota.
    (0x346, 0x36f),
    (0x1ab0, 0x1abd),
    (0x1dc0, 0x1dff),
    (0xfe20, 0xfe2f),
    (0x591, 0x5c7),
    (0x64b, 0x65f),
  )
  expect chars_in(first, last).filter(mark => not are_alike("{mark}", "")) == []
}

test "no control character counts" {
  expect (chars_in(0, 0x1f) + chars_in(0x7f, 0x9f)).filter(one => not are_alike("{one}", "")) == []
}

test "no symbol counts, apart from those that a reader takes for letters or digits" {
  symbols = chars_in(0, 0x1ffff).filter(char => unicode.is_punctuation_or_symbol(char))
  expect symbols.filter(symbol => {
    read_as: Text = if "™℠ⒸⓒⓇⓡ".contains("{symbol}") { "" } else { unicode.nfkd("{symbol}") }
    not are_alike("{symbol}", read_as)
  }) == []

  expect are_alike("№", "No") and are_alike("℃", "C") and not are_alike("TM", "")
}

test "a sign of ownership is compared as © is, wherever it is in a title or a name" (seed: u64) {
  var rng = random.new(seed), usual = "Jo"
  for _ in 0..rng.below(8) {
    usual.add(
      rng.choice(["©", "©", " ", "é", "\u{301}", "Lee", "№", "&", "ﬁ"]) else panic("it's one")
    )
  }

  signed = usual.replace("©", each("®", "™", "™\u{fe0f}", "℠", "Ⓒ", "ⓒ", "Ⓡ", "ⓡ"))
  expect of_title(signed, signed) == of_title(usual, usual)
  expect plain_words(signed) == plain_words(usual)
}

test "a title that's only a sign goes by that sign" {
  titles = ["©", "®", "™", "℠", "TM", "SM", "C", "R", "?"]
  expect Set.of(titles.map(title => plain(title))).size == titles.size
}

test "each basic letter and digit differs from the rest, as do marks that are part of a spelling" {
  alphabet = each(
    "abcdefghijklmnopqrstuvwxyz0123456789",
    "αβγδεζηθικλμνξοπρστυφχψω",
    "абвгдежзиклмнопрстуфхцчшщъыьэюя",
    "אבגדהוזחטיכלמנסעפצקרשת",
    "かがはばぱー々",
    "ािीुूेैोौ्",
  )
  spellings =
    alphabet.char_list().map(char => of_title("a{char}z", "Ann")) + [of_title("az", "Ann")]
  expect Set.of(spellings).size == spellings.size
}

// A new version of Stet's libraries may fold other characters. If this fails, decided years have to
// be respelled, or their books might not be recognized again.
test "every character keeps the plain form in which it's stored" {
  all = chars_in(0, 0x1ffff).map(char => "{char}").join("")
  expect hash(all) == "1f4079d7706301cf4352d5db74468c36"
}
