// Finds a name that's spelled in two ways. Taken as two stops, runs or groups, it would quietly
// leave riders out of the answers.
import unicode

pub data Spelling { name: Text, line: Int }

// The first spelling of each name in a column, by its look.
pub type Spellings { first: Map<Text, Spelling> }

pub fn Spellings.new() -> Spellings { Spellings { first: Map() } }

// Returns the earlier spelling if there's one that looks like this and isn't the same.
pub fn Spellings.add(edit self, name: Str, line: Int) -> Spelling? {
  earlier = @first.get_or_insert(look_of(name), Spelling { name, line })
  if earlier.name == name { none } else { earlier }
}

// Leaves out what a person overlooks in a name: case, spacing, invisible characters, the style of a
// quote or a dash, and how a letter is encoded.
fn look_of(name: Str) -> Text {
  var visible = ""
  for c in name.chars {
    if not is_invisible(c) { visible.push_char(as_typed(c)) }
  }

  unicode.words(unicode.name_key(unicode.nfkc(visible))).join(" ")
}

fn is_invisible(c: Char) -> Bool {
  unicode.is_default_ignorable(c) or (unicode.category(c) is :control and not c.is_space())
}

// Undoes what a word processor does to quotes and dashes.
table as_typed(c: Char) -> Char {
  '\u{2018}' or '\u{2019}'              => '\''
  '\u{201c}' or '\u{201d}'              => '"'
  '\u{2010}'..='\u{2015}' or '\u{2212}' => '-'
  else                                  => c
}
