// Finds a name that's spelled in two ways. Taken as two stops, runs or groups, it would quietly
// leave riders out of the answers.
import unicode

pub data Spelling { name: Text, line: Int }

// The names in a column, and the first of them to have each look.
pub type Spellings { accepted: Set<Text>, first: Map<Text, Spelling> }

pub fn Spellings.new() -> Spellings { Spellings { accepted: Set(), first: Map() } }

// Returns the earlier spelling if there's one that looks like this and isn't the same.
pub fn Spellings.add(edit self, name: Str, line: Int) -> Spelling? {
  if @accepted.has(name) { return none }

  // No one look will do. "2 ½" is like "2½", and also like itself with the fraction spelled out,
  // where the space is between two digits and so has to stay.
  visible = without_invisibles(name)
  for look in [look_of(visible), look_of(simplified(visible))] {
    earlier = @first.get_or_insert(look, Spelling { name, line })
    if earlier.name != name { return earlier }
  }

  @accepted.add(name)
  none
}

// Leaves out case, the width of a space, the style of a quote or a dash, and how a letter is
// encoded.
fn look_of(name: Str) -> Text {
  var typed = ""
  for c in name.chars { typed.push_char(as_typed(c)) }
  unicode.words(unicode.name_key(unicode.nfkc(typed))).join(" ")
}

// Leaves out what else a person overlooks in a name.
fn simplified(name: Str) -> Text { with_one_i(decomposed(without_spacing(name))) }

// Turkish pairs i with İ and ı with I, so an i's dot is left out. In a decomposed name, that may
// come after the letter's other accents.
fn with_one_i(name: Str) -> Text {
  var plain = "", is_on_i = false
  for c in name.chars {
    if unicode.category(c) is not :nonspacing_mark { is_on_i = c is 'i' | 'ı' | 'I' }
    if is_on_i and c == '\u{307}' { continue }
    plain.push_char(if c == 'ı' { 'i' } else { c })
  }

  plain
}

// Takes each character apart, as é into e and its accent, once three more quotes are as typed. The
// acute would otherwise become a space with an accent, and the double prime two single ones.
fn decomposed(name: Str) -> Text {
  marked = unicode.nfd(name).replace("´", "'").replace("\u{2033}", "\"")
  unicode.nfkd(marked).replace("′", "'")
}

// A space between two digits stays, since "2 12" isn't "21 2".
fn without_spacing(name: Str) -> Text {
  var joined = "", previous: Char? = none, has_gap = false
  for c in name.chars {
    if not c.is_space() {
      if has_gap and previous is some(before) and is_digit(before) and is_digit(c) {
        joined.push(' ')
      }

      joined.push_char(c)
      previous = c
    }

    has_gap = c.is_space()
  }

  joined
}

// In any script or style, so ² is one, but ½ isn't.
fn is_digit(c: Char) -> Bool {
  unicode.nfkd("{c}").chars.all(part => unicode.is_digit(part))
}

fn without_invisibles(text: Str) -> Text {
  var visible = ""
  for c in text.chars {
    if not is_invisible(c) { visible.push_char(c) }
  }

  visible
}

pub fn is_invisible(c: Char) -> Bool {
  unicode.is_default_ignorable(c) or (unicode.category(c) is :control and not c.is_space())
}

// Undoes what a word processor or another keyboard does to quotes and dashes. The acute and the
// primes are left to `decomposed`, so that a name's first look has them as Unicode spells them.
table as_typed(c: Char) -> Char {
  '\u{2018}'..='\u{201b}' or '\u{2bc}'  => '\''
  '`' or '‹' or '›'                     => '\''
  '\u{201c}'..='\u{201f}' or '«' or '»' => '"'
  '\u{2010}'..='\u{2015}' or '\u{2212}' => '-'
  else                                  => c
}
