// How much repair the analyst accepts in one run, or how wrong she thinks its counts may be.
import ./runs { Visit }

pub type Changes = Int where it >= 0
pub type Hundredths = Decimal(2)
pub type Percent = Hundredths where 0 <= it <= 100

// A share is of all that the run counted, boardings and alightings together.
pub type Allowance = changes(Changes) | share(Percent)

pub Allowance is Shown {
  fn text(self) -> Text {
    match self {
      :changes(most) => "{most}"
      :share(percent) => "{percent}%"
    }
  }
}

pub Allowance is FromText {
  misfit = "must be a number of changes, such as 4, or a share from 0% to 100%"

  fn read(text: Str) -> Allowance? {
    if text.strip_suffix("%") is some(number) {
      return :share(try Percent.of(try Hundredths.read(number)))
    }

    :changes(try Changes.of(try text.parse_digits(10)))
  }
}

const max_doubt = 1_000_000_000

// Unlike the repair that's allowed, doubt has a ceiling on its number of changes.
pub type Doubt = Allowance
  where it is not :changes(most) or most <= max_doubt, "must be at most 1,000,000,000 changes"

pub spec fn permits(allowance: Allowance, counted: [Visit], changes: Int) -> Bool {
  match allowance {
    :changes(most) => changes <= most
    :share(percent) =>
      changes * 10_000 <= percent.units * counted.sum(visit => visit.on + visit.off)
  }
}

pub spec fn is_most_permitted(allowance: Allowance, counted: [Visit], most: Int) -> Bool {
  permits(allowance, counted, most) and not permits(allowance, counted, most + 1)
}

pub fn Allowance.most_changes(self, counted: [Visit]) -> Int {
  claim every changes: Int { (changes <= result) == permits(self, counted, changes) }
  claim is_most_permitted(self, counted, result) and result >= 0

  match self {
    :changes(most) => most
    :share(percent) => percent.units * counted.sum(visit => visit.on + visit.off) / 10_000
  }
}

test "a share is rounded down to whole changes" {
  run = [Visit { stop: "a", on: 21, off: 0 }, Visit { stop: "b", on: 0, off: 19 }]
  expect Allowance.share(5).most_changes(run) == 2
  expect Allowance.share(4.99).most_changes(run) == 1
  expect Allowance.share(100).most_changes([]) == 0
}

test "an allowance is a whole number or a percentage" {
  expect Allowance.read("0") == :changes(0) and Allowance.read("2.5%") == :share(2.5)
  expect Allowance.read(each("", "%", "-1", "-1%", "1.5", "101%", "1.234%", "5%%")) is none
}
