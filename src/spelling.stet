// Finds a name that's spelled in two ways. Taken as two stops, runs or groups, it would quietly
// leave riders out of the answers. NOTES.md says which names look alike.
import unicode

pub data Spelling { name: Text, line: Int }

// The names in a column, and the first of them to have each look.
pub type Spellings { accepted: Set<Text>, first: Map<Text, Spelling> }

pub fn Spellings.new() -> Spellings { Spellings { accepted: Set(), first: Map() } }

// Returns the earlier spelling if there's one that looks like this and isn't the same.
pub fn Spellings.add(edit self, name: Str, line: Int) -> Spelling? {
  if @accepted.has(name) { return none }

  for look in looks_of(name) {
    earlier = @first.get_or_insert(look, Spelling { name, line })
    if earlier.name != name { return earlier }
  }

  @accepted.add(name)
  none
}

// Two names are alike if they share a look. One won't do, since being alike doesn't always carry
// over: ′′ is like a double quote and like two apostrophes, though those aren't alike. So a name
// has one look as it was written, and one as Unicode spells it out.
fn looks_of(name: Str) -> [Text; 2] {
  // This comes first, since the later steps go by which characters are next to each other.
  visible = without_invisibles(name)
  [look_of(visible), look_of(spelled_out(visible))]
}

// Leaves out what a person overlooks in a name, with a step for each rule.
fn look_of(name: Str) -> Text {
  // Spacing goes before the encoding. Unicode spells a lone ¨ as a space and an accent, and that
  // space has to stay, or u¨ would become ü.
  joined = without_spacing(name)

  // The style of a quote or a dash goes before the encoding too, or ´ would become an accent, and a
  // double prime two apostrophes.
  typed = with_plain_marks(joined)

  // The encoding takes each character apart, as é into e and its accent. That can bring out more
  // marks, such as the ` in a wide one.
  parts = with_plain_marks(unicode.nfkd(typed))

  // The dot on an i goes after the encoding, which takes it off an İ. Case comes last, since it
  // puts letters and their accents together again.
  unicode.name_key(with_one_i(parts))
}

// Writes a name the same way, whether a character in it was given whole or in parts. For instance,
// "2 ½" has a space between digits only once it's spelled out.
fn spelled_out(name: Str) -> Text {
  // Case is dropped here too, since that turns one accent, the Greek iota below, into a letter.
  parts = unicode.name_key(unicode.nfkc(name))
  with_whole_quotes(with_lone_accents_held(parts))
}

// Unicode spells an accent that's on no letter as a space and the accent. look_of drops spaces, so
// this holds the accent's place instead, and keeps it off the letter before.
const accent_holder = "◌"

fn with_lone_accents_held(name: Str) -> Text {
  var held = ""
  for word in unicode.words(name) {
    is_lone = word.chars.first() is some(c) and is_accent(c)
    held.add(if is_lone { accent_holder } else { " " })
    held.add(word)
  }

  held
}

// The quotes that spelling out takes apart. They're put together again, to count as quotes.
table SplitQuote | parts: Str               | whole: Str {
  acute_accent   | "{accent_holder}\u{301}" | "\u{b4}"
  double_prime   | "\u{2032}\u{2032}"       | "\u{2033}"
}

fn with_whole_quotes(name: Str) -> Text {
  var mended: Text = name
  for quote in SplitQuote.all { mended = mended.replace(quote.parts, quote.whole) }
  mended
}

fn without_invisibles(text: Str) -> Text {
  var visible = ""
  for c in text.chars {
    if not is_invisible(c) { visible.push_char(c) }
  }

  visible
}

pub fn is_invisible(c: Char) -> Bool {
  unicode.is_default_ignorable(c) or (unicode.category(c) is :control and not c.is_space())
}

// A space between two digits stays, since "2 12" isn't "21 2".
fn without_spacing(name: Str) -> Text {
  var joined = "", previous: Char? = none, has_gap = false
  for c in name.chars {
    if not c.is_space() {
      if has_gap and previous is some(before) and is_digit(before) and is_digit(c) {
        joined.push(' ')
      }

      joined.push_char(c)
      previous = c
    }

    has_gap = c.is_space()
  }

  joined
}

// In any script or style, so ² is one, but ½ isn't.
fn is_digit(c: Char) -> Bool {
  unicode.nfkd("{c}").chars.all(part => unicode.is_digit(part))
}

fn with_plain_marks(name: Str) -> Text {
  var typed = ""
  for c in name.chars { typed.push_char(as_typed(c)) }
  typed
}

// Undoes what a word processor or another keyboard does to quotes and dashes. Many of these can't
// be told apart by eye, so each is given by its code and its name.
table as_typed(c: Char) -> Char {
  '\u{2018}'..='\u{201b}'  => '\''  // the left, right, low and reversed single quotes
  '\u{2039}' or '\u{203a}' => '\''  // the single angle quotes
  '\u{2bc}'                => '\''  // the modifier apostrophe
  '\u{60}'                 => '\''  // the grave accent
  '\u{b4}' or '\u{1ffd}'   => '\''  // the acute accent, and the Greek one
  '\u{2032}'               => '\''  // the prime
  '\u{201c}'..='\u{201f}'  => '"'   // the left, right, low and reversed double quotes
  '\u{ab}' or '\u{bb}'     => '"'   // the double angle quotes
  '\u{2033}'               => '"'   // the double prime
  '\u{2010}'..='\u{2015}'  => '-'   // the hyphens, the figure, en and em dashes, and the bar
  '\u{2212}'               => '-'   // the minus sign
  else                     => c
}

const dot_above = '\u{307}'

// Turkish pairs i with İ and ı with I, so an i's dot is left out. In a name that's been taken
// apart, that may come after the letter's other accents.
fn with_one_i(name: Str) -> Text {
  var plain = "", is_on_i = false
  for c in name.chars {
    if not is_accent(c) { is_on_i = c is 'i' | 'ı' | 'I' }
    if is_on_i and c == dot_above { continue }
    plain.push_char(if c == 'ı' { 'i' } else { c })
  }

  plain
}

fn is_accent(c: Char) -> Bool { unicode.category(c) is :nonspacing_mark }
