// What the user asks a restore to do with the unresolved entries, and the mistakes in that.
import ./recovery { Entry, Finding, Recovery }

// A pick counts from 1, in the order of the report's candidates.
pub type Action = pick(Int) | clear

pub data Choice { line_number: Size, action: Action }

pub table Problem | message: LogLine {
  no_entry        | "has no entry"
  not_needed      | "needs no choice"
  repeated        | "has more than one choice"
  no_candidate    | "has no such candidate"
}

pub data Mistake { line_number: Size, problem: Problem }
pub data Mistakes { all: List<Mistake> }

// The entry has a name that needs no choice.
pub spec fn is_settled(finding: Finding) -> Bool {
  finding is :plain(_)
    | :disputed(_, none)
    | :suspect(_, :intact | :repaired(_) | :repaired_alone(_))
}

// Each choice is the only one for its line, and suits the entry there.
pub spec fn have_no_mistake(choices: [Choice], entries: [Entry]) -> Bool {
  every i in 0..choices.size {
    (any entry in entries { suits(choices[i], entry) })
      and every j in 0..i { choices[j].line_number != choices[i].line_number }
  }
}

spec fn suits(choice: Choice, entry: Entry) -> Bool {
  choice.line_number == entry.line_number
    and not is_settled(entry.finding)
    and if choice.action is :pick(n) { 1 <= n <= entry.finding.candidates().size }
}

pub spec fn action_for(line_number: Int, choices: [Choice]) -> Action? {
  choices.last_where(choice => choice.line_number == line_number)?.action
}

// A plain name that the old reader missed was only lost to damage on the line before it.
pub fn needs_choice(finding: Finding) -> Bool {
  claim result == not is_settled(finding)

  finding.status() == :unresolved and finding is not :disputed(_, none)
}

// Returns the action for each line that has one, or fails with every mistake.
pub fn by_line(choices: [Choice], found: Recovery) -> Map<Int, Action> {
  proved require found.is_numbered()
  claim succeeds == have_no_mistake(choices, found.entries)
  claim if succeeds {
    every line_number: Int { result.get(line_number) == action_for(line_number, choices) }
  }

  var actions = Map<Int, Action>(), mistakes = List<Mistake>()
  for choice in choices {
    line_number = choice.line_number
    if actions.has(line_number) {
      mistakes.push(Mistake { line_number, problem: :repeated })
    } else if problem_with(choice, found) is some(problem) {
      mistakes.push(Mistake { line_number, problem })
    }

    actions[line_number] = choice.action
  }

  if not mistakes.is_empty() { fail Mistakes { all: mistakes } }
  actions
}

fn problem_with(choice: Choice, found: Recovery) -> Problem? {
  claim if found.is_numbered() {
    (result is none) == any entry in found.entries { suits(choice, entry) }
  }

  finding = found.finding_at(choice.line_number) else return :no_entry
  if not needs_choice(finding) { return :not_needed }
  if choice.action is :pick(n) and not (1 <= n <= finding.candidates().size) {
    return :no_candidate
  }

  none
}
