// What the user asks a restore to do with the unresolved entries, and the mistakes in that.
import ./recovery { Finding, Recovery }

// A pick counts from 1, in the order of the report's candidates.
pub type Action = pick(Int) | clear

pub data Choice { line_number: Size, action: Action }

pub table Problem | message: LogLine {
  no_entry        | "has no entry"
  not_needed      | "needs no choice"
  repeated        | "has more than one choice"
  no_candidate    | "has no such candidate"
}

pub data Mistake { line_number: Size, problem: Problem }
pub data Mistakes { all: List<Mistake> }

// A plain name that the old reader missed was only lost to damage on the line before it.
pub fn needs_choice(finding: Finding) -> Bool {
  finding.status() == :unresolved and finding is not :disputed(_, none)
}

// Returns the action for each line that has one, or fails with every mistake.
pub fn by_line(choices: [Choice], found: Recovery) -> Map<Int, Action> {
  var actions = Map<Int, Action>(), mistakes = List<Mistake>()
  for choice in choices {
    line_number = choice.line_number
    if actions.has(line_number) {
      mistakes.push(Mistake { line_number, problem: :repeated })
    } else if problem_with(choice, found) is some(problem) {
      mistakes.push(Mistake { line_number, problem })
    }

    actions[line_number] = choice.action
  }

  if not mistakes.is_empty() { fail Mistakes { all: mistakes } }
  actions
}

fn problem_with(choice: Choice, found: Recovery) -> Problem? {
  finding = found.finding_at(choice.line_number) else return :no_entry
  if not needs_choice(finding) { return :not_needed }
  if choice.action is :pick(n) and not (1 <= n <= finding.candidates().size) {
    return :no_candidate
  }

  none
}
