// What the two numbers at the top of the report mean, over all the runs that were kept.
import ./bounds { Goal }
import ./question { Question, riders_asked }
import ./study { Findings, Solved, is_solved }
import ./trips { Trip, explains }

// There's one table for each run, and it explains that run's repaired counts.
spec fn explains_each(solved: [Solved], tables: [List<Trip>]) -> Bool {
  tables.size == solved.size
    and every at in 0..solved.size { explains(solved[at].repair.visits, tables[at]) }
}

spec fn asked_on(question: Question, solved: [Solved], tables: [List<Trip>], at: Int) -> Int {
  if not 0 <= at < min(solved.size, tables.size) { return 0 }
  riders_asked(question, solved[at].repair.visits, tables[at])
}

spec fn total_asked(question: Question, solved: [Solved], tables: [List<Trip>]) -> Int {
  range_list(0, solved.size).sum(at => asked_on(question, solved, tables, at))
}

spec fn tables_for(solved: [Solved], goal: Goal) -> List<List<Trip>> {
  solved.map(each => each.bound(goal).trips)
}

// The total is what the tables that come with it add up to.
spec fn is_sum_of_tables(findings: Findings, question: Question, goal: Goal, total: Int) -> Bool {
  tables = tables_for(findings.solved, goal)
  explains_each(findings.solved, tables) and total == total_asked(question, findings.solved, tables)
}

// However people traveled on each run, the riders asked about add up to a number in this range, and
// both of its ends can happen.
pub spec fn is_range(findings: Findings, question: Question, smallest: Int, largest: Int) -> Bool {
  is_sum_of_tables(findings, question, :smallest, smallest)
    and is_sum_of_tables(findings, question, :largest, largest)
    and every tables: List<List<Trip>> {
      if explains_each(findings.solved, tables) {
        smallest <= total_asked(question, findings.solved, tables) <= largest
      }
    }
}

pub proof fn bounds_add_up(findings: Findings, question: Question) {
  require every solved in findings.solved { is_solved(solved, question) }
  claim is_range(
    findings,
    question,
    findings.solved.sum(each => each.bound(:smallest).riders),
    findings.solved.sum(each => each.bound(:largest).riders),
  )
}
