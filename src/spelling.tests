// Most of these read whole sheets, so they also show that each column of names is held to the
// rules.
import ./mistakes { Problem }
import ./sample_sheets { header, refusal, sheet_of }
import ./sheets { read_groups, read_runs }

// Part of a name, in each spelling that a person takes for the same. No two pieces are alike.
table Piece  | spellings: Str {
  o          | "o O"
  e          | "e \u{ff45}"
  e_acute    | "é E\u{301}"
  e_dot      | "ė E\u{307}"
  i          | "i ı I İ i\u{307} I\u{307} \u{ff49} \u{1d6a4}"
  i_hat      | "î Î ı\u{302} İ\u{302}"
  i_below    | "ị Ị ı\u{323} İ\u{323}"
  u          | "u U"
  u_umlaut   | "ü Ü u\u{308}"
  umlaut     | "¨"
  one        | "1 \u{ff11} ¹"
  two        | "2"
  arabic_two | "\u{662}"
  half       | "½"
  slash      | "/"
  apostrophe | "' ‘ ’ ‚ ‛ ʼ ´ ` ′ ‹ › \u{ff07} \u{ff40} \u{1fef} \u{1ffd}"
  quote      | "\" “ ” „ \u{201f} \u{2033} « » \u{ff02}"
  dash       | "- \u{2013}"
}

fn Piece.is_digit(self) -> Bool { self is :one | :two | :arabic_two }

// What comes before a piece.
table Gap     | spelling: Str | is_space: Bool {
  nothing     | ""            | false
  soft_hyphen | "\u{ad}"      | false
  direction   | "\u{200e}"    | false
  control     | "\u{1a}"      | false
  space       | " "           | true
  no_break    | "\u{a0}"      | true
  two_spaces  | "  "          | true
  line_break  | "\n"          | true
  zero_width  | " \u{200b} "  | true
}

data Written { gap: Gap, piece: Piece, choice: u8 }

// The ends keep its spaces from being trimmed.
fn name_of(parts: [Written]) -> Text {
  var name = "x"
  for part in parts {
    spellings = part.piece.spellings.words().list()
    name.add("{part.gap.spelling}{spellings[Int(part.choice) % spellings.size]}")
  }

  "{name}x"
}

// What a person reads: each piece, and whether a space parts it from a digit while it's one too.
fn meaning_of(parts: [Written]) -> List<(Piece, Bool)> {
  List.filled_by(parts.size, at => {
    is_in_number = at > 0 and parts[at - 1].piece.is_digit() and parts[at].piece.is_digit()
    (parts[at].piece, is_in_number and parts[at].gap.is_space)
  })
}

// A group's stops are held against the counts instead, when a question names the group.
fn expect_refused_if_alike(first: [Written], second: [Written], column: Str) {
  (a, b) = (name_of(first), name_of(second))
  columns: List<Text> = ["run", "date", "group", "stop", "on", "off"]
  var rows: List<List<Text>> = [columns]
  for name in [a, b] {
    rows.push(columns.map(heading => if heading == column { name } else { "0" }))
  }

  sheet = sheet_of(rows, :comma, 0)
  problem: Problem? = {
    if column == "group" { _ = read_groups(sheet) } else { _ = read_runs(sheet) }
    none
  } catch e {
    e.problem
  }

  if a != b and meaning_of(first) == meaning_of(second) {
    expect problem == Problem.respelled(b, Spelling { name: a, line: 2 })
  } else {
    expect (a, b, problem) == (a, b, none)
  }
}

type Respellings = List<(Written, Gap, u8)> where 1 <= it.size <= 5

test "two names are refused just when they look alike and aren't the same" (
  parts: Respellings,
  other_ending: Piece?,
) {
  first = parts.map(((part, _, _)) => part)
  var second = parts.map(((part, gap, choice)) => Written { gap, piece: part.piece, choice })
  if other_ending is some(piece) { second[second.size - 1].piece = piece }
  expect_refused_if_alike(first, second, each("run", "date", "stop", "group"))
}

fn every_spelling() -> List<Written> {
  Piece.all.flat_map(piece => List.filled_by(piece.spellings.words().count(), choice => Written {
    gap: :nothing,
    piece,
    choice: u8(choice),
  }))
}

test "spacing matters just between two digits, where one space is like several" {
  for before in every_spelling() {
    for part in every_spelling() {
      for gap in Gap.all {
        spaced = Written { ..part, gap: :space }
        expect_refused_if_alike([before, spaced], [before, Written { ..part, gap }], "stop")
      }
    }
  }
}

test "each spelling of a piece is like its others, and like no other piece" {
  all = every_spelling()
  for part in all {
    for other in all { expect_refused_if_alike([part], [other], "stop") }
  }
}

test "every letter is like its capital and its small form" {
  for code in 0..0x2_0000 {
    letter = Char.of(u32(code)) else continue
    for other in [unicode.upper_char(letter), unicode.lower_char(letter)] {
      if other == letter { continue }
      expect refusal("{header}1,{letter},0,0\n1,{other},0,0").contains(" looks like ")
    }
  }
}

test "an accent that's left off makes another name" {
  expect refusal("{header}1,École,0,0\n1,ECOLE,0,0\n1,Şişli,0,0\n1,SISLI,0,0") == "accepted"
}

test "two apostrophes aren't a double quote, and a mark beside a letter isn't its accent" {
  (a, b) = each(("5''", "5\u{2033}"), ("O‘’s", "O„s"), ("Cafe´", "Café"), ("u¨", "ü"))
  expect refusal("{header}1,{a},0,0\n1,{b},0,0") == "accepted"
}

test "a character is like the several that Unicode spells it with, whatever else differs" {
  (short, long) = each(
    ("2 ½", "2 1\u{2044}2"),
    ("5\u{2033}", "5′′"),
    ("O´Hare", "O \u{301}Hare"),
    ("\u{ff40}u¨", "`u \u{308}"),
    ("5 \u{2033} Kadıköy", "5′′KADIKÖY"),
    ("ı¨", "I \u{308}"),
    ("5”", "5′′"),
    ("5''", "5′′"),
    ("O'Hare", "O \u{301}Hare"),
  )

  expect refusal("{header}1,{short},0,0\n1,{long},0,0").contains(" looks like ")
}

// Each pair would be taken for two names if its step were moved or left out.
test "the steps of a look are in the order that the rules need" {
  (a, b) = each(
    ("2 12", "2\u{200b} 12"),               // Invisible characters go before the spacing.
    ("5\"", "5\u{2033}"),                   // Quotes go before the encoding,
    ("'5''", "\u{ff40}5\u{2032}\u{2032}"),  // and again after it.
    ("'5''", "\u{1ffd}5\u{2032}\u{2032}"),  // The Greek acute accent is a quote from the start.
    ("i5''", "İ5\u{2032}\u{2032}"),         // The dot on an i goes after the encoding,
    ("î", "İ\u{302}"),                      // and before the case.
    ("xι", "x\u{37a}"),                     // Case goes before lone accents are held.
  )

  expect looks_of(a).any(look => looks_of(b).has(look))
}
