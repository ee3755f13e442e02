import csv
import ./model { ask, route }
import ./runs { Run }

// Nobody gets off on the way, so each run's riders are also both of its answers.
fn written(all: [(RunId, Int)]) -> Text {
  counted = all.map(((id, riders)) => Run { id, visits: route("ab", [riders, 0], [0, riders]) })
  write(study.study(counted, ask("a", "b"), :share(100)))
}

test "a name or a date is quoted only for a comma or a double quote" {
  (name, shown) = each(
    ("0700", "0700"),
    ("7, express", `"7, express"`),
    (`the "owl"`, `"the ""owl"""`),
    (`"`, `""""`),
    ("a;b|c 'd'", "a;b|c 'd'"),
    ("=1+1", "=1+1"),
    (`\.`, `\.`),
    ("\u{feff}0700", "\u{feff}0700"),
    ("a\r\n\tb\u{1b}\u{202e}", "a\u{fffd}\u{fffd}\u{fffd}b\u{fffd}\u{fffd}"),
    ("a,\nb", "\"a,\u{fffd}b\""),
  )

  expect written([(RunId { name }, 1200), (RunId { name: "r", date: name }, 0)])
    == "run,date,riders,smallest,largest\n{shown},,1200,1200,1200\nr,{shown},0,0,0\n"
}

table Piece | text: Str {
  comma     | ","
  quote     | "\""
  line_feed | "\n"
  carriage  | "\r"
  space     | " "
  letter    | "é"
}

type Name = (List<Piece>, Text)

fn spelled(name: Name) -> Text { name.0.map(piece => piece.text).join("") + name.1 }

test "each row reads back as its own run, whatever that's called" (all: List<(Name, Name?)>) {
  var counted = List<(RunId, Int)>()
  var expected: List<List<Text>> = [["run", "date", "riders", "smallest", "largest"]]
  for at, (name, date) in all {
    id = RunId { name: spelled(name), date: date.map(each => spelled(each)) }
    counted.push((id, at))
    labels = [id.name, id.date else ""].map(label => replace_control_chars(label))
    expected.push(labels + ["{at}", "{at}", "{at}"])
  }

  expect csv.rows(written(counted), ',') == expected
  expect written(counted).count("\n") == expected.size
}
