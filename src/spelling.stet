// Finds a name that's spelled in two ways. Taken as two stops, runs or groups, it would quietly
// leave riders out of the answers.
import unicode

pub data Spelling { name: Text, line: Int }

// The names in a column, and the first of them to have each look.
pub type Spellings { accepted: Set<Text>, first: Map<Text, Spelling> }

pub fn Spellings.new() -> Spellings { Spellings { accepted: Set(), first: Map() } }

// Returns the earlier spelling if there's one that looks like this and isn't the same.
pub fn Spellings.add(edit self, name: Str, line: Int) -> Spelling? {
  if @accepted.has(name) { return none }

  for look in looks_of(name) {
    earlier = @first.get_or_insert(look, Spelling { name, line })
    if earlier.name != name { return earlier }
  }

  @accepted.add(name)
  none
}

// Two names are alike if they share a look. One won't do, since Unicode spells some characters as
// several, and those can be read either way. ′′ is like a double quote and like two apostrophes,
// though those aren't alike, and "2 ½" has a space between digits only once it's spelled out.
fn looks_of(name: Str) -> [Text; 2] {
  visible = without_invisibles(name)
  [look_of(visible), look_of(spelled_out(visible))]
}

// Leaves out what a person overlooks in a name: case, spacing, the style of a quote or a dash, the
// dot on an i, and how a letter is encoded.
fn look_of(name: Str) -> Text {
  unicode.name_key(with_one_i(decomposed(without_spacing(name))))
}

// Writes a name the same way, whether a character in it was given whole or in parts. Unicode spells
// a lone accent with a space, which becomes ◌ here, so that u¨ isn't taken for ü.
fn spelled_out(name: Str) -> Text {
  var spelled = ""
  for word in unicode.words(unicode.name_key(unicode.nfkc(name))) {
    spelled.add(if word.chars.first() is some(c) and is_accent(c) { "◌{word}" } else { " {word}" })
  }

  spelled.replace("◌\u{301}", "´").replace("′′", "\u{2033}")
}

fn is_accent(c: Char) -> Bool { unicode.category(c) is :nonspacing_mark }

// Turkish pairs i with İ and ı with I, so an i's dot is left out. In a decomposed name, that may
// come after the letter's other accents.
fn with_one_i(name: Str) -> Text {
  var plain = "", is_on_i = false
  for c in name.chars {
    if not is_accent(c) { is_on_i = c is 'i' | 'ı' | 'I' }
    if is_on_i and c == '\u{307}' { continue }
    plain.push_char(if c == 'ı' { 'i' } else { c })
  }

  plain
}

// Takes each character apart, as é into e and its accent. Quotes go first, or ´ would become an
// accent, and again afterward, for those that were in another form, such as a wide one.
fn decomposed(name: Str) -> Text { retyped(unicode.nfkd(retyped(unicode.nfd(name)))) }

fn retyped(name: Str) -> Text {
  var typed = ""
  for c in name.chars { typed.push_char(as_typed(c)) }
  typed
}

// A space between two digits stays, since "2 12" isn't "21 2".
fn without_spacing(name: Str) -> Text {
  var joined = "", previous: Char? = none, has_gap = false
  for c in name.chars {
    if not c.is_space() {
      if has_gap and previous is some(before) and is_digit(before) and is_digit(c) {
        joined.push(' ')
      }

      joined.push_char(c)
      previous = c
    }

    has_gap = c.is_space()
  }

  joined
}

// In any script or style, so ² is one, but ½ isn't.
fn is_digit(c: Char) -> Bool {
  unicode.nfkd("{c}").chars.all(part => unicode.is_digit(part))
}

fn without_invisibles(text: Str) -> Text {
  var visible = ""
  for c in text.chars {
    if not is_invisible(c) { visible.push_char(c) }
  }

  visible
}

pub fn is_invisible(c: Char) -> Bool {
  unicode.is_default_ignorable(c) or (unicode.category(c) is :control and not c.is_space())
}

// Undoes what a word processor or another keyboard does to quotes and dashes.
table as_typed(c: Char) -> Char {
  '\u{2018}'..='\u{201b}' or '\u{2bc}'  => '\''
  '´' or '`' or '′' or '‹' or '›'       => '\''
  '\u{201c}'..='\u{201f}' or '\u{2033}' => '"'
  '«' or '»'                            => '"'
  '\u{2010}'..='\u{2015}' or '\u{2212}' => '-'
  else                                  => c
}
