// Makes a new backup that the appliance loads rightly, from what was recovered of a damaged one.
import ./backup
import ./big5
import ./choices { Action, Choice }
import ./legacy { Legacy, PortSetting }
import ./origins
import ./recovery { Entry, Finding, Recovery }
import ./repair

pub type Restoration =
  | whole(file: List<u8>, record_count: Size)
  | undecided(List<Entry>)  // These entries lack a choice, so there's no backup.

// What becomes of one entry.
type Decision = kept(PortSetting) | left_out | undecided

// What the user has asked for, whether or not the old writer reproduces it.
spec fn asked(finding: Finding, action: Action?, no_bars: Bool) -> Decision {
  match finding {
    :plain(stored) | :disputed(stored, none) | :suspect(stored, :intact) => :kept(stored)
    :suspect(stored, :repaired(name) | :repaired_alone(name)) =>
      :kept(PortSetting { ..stored, name })
    :malformed(_) => if action == :clear { :left_out } else { :undecided }
    :disputed(stored, _) | :suspect(stored, _) if action == :clear =>
      :kept(PortSetting { ..stored, name: [] })
    :suspect(stored, :ambiguous(names) | :conflicting(names) | :doubtful(names))
      if chosen(names, action, no_bars) is some(name) => :kept(PortSetting { ..stored, name })
    else => :undecided
  }
}

spec fn chosen(candidates: [List<u8>], action: Action?, no_bars: Bool) -> List<u8>? {
  if action is some(:pick(n)) { return candidates.get(n - 1) }
  if not no_bars { return none }
  candidates.first_where(name => not big5.shows_bar_after_backslash(name))
}

spec fn asked_for(entry: Entry, wanted: [Choice], no_bars: Bool) -> Decision {
  asked(entry.finding, choices.action_for(entry.line_number, wanted), no_bars)
}

spec fn Decision.setting(self) -> PortSetting? {
  if self is :kept(setting) { setting } else { none }
}

// The old reader has read `file` as just these settings.
spec fn was_read_as(file: [u8], settings: [PortSetting]) -> Bool {
  any Legacy.read(bytes) returned readings {
    bytes == file and readings.map(reading => reading.setting) == settings
  }
}

// If a candidate is to be taken, the old writer has turned it back into its line.
spec fn was_checked(finding: Finding, action: Action?, no_bars: Bool) -> Bool {
  if finding is :suspect(stored, _) and not choices.is_settled(finding) and action != :clear {
    asked(finding, action, no_bars) is :kept(taken)
      and repair.was_reproduced(taken, backup.spelling(stored))
  }
}

// The old reader has read `file` as just what was asked for, and no entry lacks a choice.
pub spec fn is_as_asked(file: [u8], entries: [Entry], wanted: [Choice], no_bars: Bool) -> Bool {
  (every entry in entries { asked_for(entry, wanted, no_bars) != :undecided })
    and was_read_as(file, asked_settings(entries, wanted, no_bars))
}

pub spec fn asked_settings(entries: [Entry], wanted: [Choice], no_bars: Bool) -> [PortSetting] {
  entries.filter_map(entry => asked_for(entry, wanted, no_bars).setting())
}

// A mistake in the choices fails with `Mistakes`, even if other entries lack a choice.
pub fn restore(found: Recovery, wanted: [Choice], no_bars: Bool) -> Restoration {
  proved require found.is_numbered()
  claim succeeds == choices.have_no_mistake(wanted, found.entries)
  claim if succeeds and result is :whole(file, record_count) {
    is_as_asked(file, found.entries, wanted, no_bars)
      and record_count == asked_settings(found.entries, wanted, no_bars).size
  }

  claim if succeeds and result is :whole(_, _) {
    every entry in found.entries {
      was_checked(entry.finding, choices.action_for(entry.line_number, wanted), no_bars)
    }
  }

  // Every entry that lacks a choice is listed. A candidate may fail its replay too, but a settled
  // or cleared entry never stands in the way.
  claim if succeeds and result is :undecided(lacking) {
    lacking.size > 0
      and (every entry in found.entries {
        if asked_for(entry, wanted, no_bars) == :undecided { lacking.has(entry) }
      })
      and every entry in lacking {
        found.entries.has(entry)
          and not choices.is_settled(entry.finding)
          and choices.action_for(entry.line_number, wanted) != :clear
      }
  }

  actions = choices.by_line(wanted, found)
  var settings = List<PortSetting>(), undecided = List<Entry>()
  for done, entry in found.entries {
    invariant if undecided.is_empty() {
      settings == found.entries[..done].filter_map(
        earlier => asked_for(earlier, wanted, no_bars).setting()
      )
    }

    invariant every earlier in found.entries[..done] {
      if asked_for(earlier, wanted, no_bars) == :undecided { undecided.has(earlier) }
    }

    invariant if undecided.is_empty() {
      every earlier in found.entries[..done] {
        was_checked(earlier.finding, choices.action_for(earlier.line_number, wanted), no_bars)
      }
    }

    match decide(entry.finding, actions.get(entry.line_number), no_bars) {
      :kept(setting) => settings.push(setting)
      :left_out => {}
      :undecided => undecided.push(entry)
    }
  }

  if not undecided.is_empty() { return :undecided(undecided) }
  :whole(saved_once(settings), settings.size)
}

fn decide(finding: Finding, action: Action?, no_bars: Bool) -> Decision {
  claim if result != :undecided {
    result == asked(finding, action, no_bars) and was_checked(finding, action, no_bars)
  }

  claim if choices.is_settled(finding) or action == :clear { result != :undecided }

  setting = finding.recovered() else return if action == :clear { :left_out } else { :undecided }
  if not choices.needs_choice(finding) { return :kept(setting) }
  match action {
    some(:clear) => :kept(PortSetting { ..setting, name: [] })
    some(:pick(n)) => take_candidate(finding.candidates()[n - 1], setting)
    none if no_bars and without_bars(finding.candidates()) is some(name) =>
      take_candidate(name, setting)
    none => :undecided
  }
}

// No two candidates are like this (see `origins.one_has_a_bar`), so their order doesn't matter.
fn without_bars(candidates: [List<u8>]) -> List<u8>? {
  candidates.first_where(name => not big5.shows_bar_after_backslash(name))
}

// Like a repair, a candidate has to be reproduced by the old writer.
fn take_candidate(name: [u8], stored: PortSetting) -> Decision {
  if not repair.replays_alone(name, stored, backup.record_line(stored)) { return :undecided }
  :kept(PortSetting { ..stored, name })
}

// The old reader removes one layer of backslashes, and knows nothing of Big5. So it undoes just
// what one save under v1 does.
fn saved_once(settings: [PortSetting]) -> List<u8> {
  claim was_read_as(result, settings)

  file = Legacy.write(settings, [:v1]) catch legacy.NameRefused(_) {
    panic("the old writer refused a name that could have been typed")
  }

  if Legacy.read(file).map(reading => reading.setting) != settings {
    panic("the old reader didn't read back what the old writer saved under v1")
  }

  file
}

// No port is lost or moved, and no name is lost or made up. A line is only left out if it isn't a
// record, and a name is only emptied, if it was cleared. Any other name is a possible original.
pub proof fn loses_nothing(
  finding: Finding,
  line: backup.Line,
  names: [[u8]],
  action: Action?,
  no_bars: Bool,
) {
  require finding.is_true_of(line, names)
  claim if asked(finding, action, no_bars) == :left_out {
    line.setting is none and action == :clear
  }

  claim if asked(finding, action, no_bars) is :kept(written) {
    line.setting is some(stored)
      and written.number == stored.number
      and written.vlan == stored.vlan
      and (origins.could_be_alone(written.name, stored.name)
        or (action == :clear and written.name == []))
  }
}

// Unless the user chose, no name is written that the report leaves open.
pub proof fn never_guesses(finding: Finding) {
  claim if asked(finding, none, false) != :undecided {
    finding.status() != :unresolved or finding is :disputed(_, none)
  }
}

// With or without `--no-bars`, a name that has no choice of its own is restored as it was typed,
// whenever that was, unless it was typed with a `|` straight after a character like 功.
pub proof fn restores_what_was_typed(
  finding: Finding,
  line: backup.Line,
  names: [[u8]],
  no_bars: Bool,
  typed: [u8],
) {
  require finding.is_true_of(line, names), not big5.has_bar_after_backslash(typed)
  claim if line.setting is some(stored)
      and origins.could_be_alone(typed, stored.name)
      and asked(finding, none, no_bars) is :kept(written) {
    written.name == typed
  }

  if line.setting is some(stored)
      and origins.could_be_alone(typed, stored.name)
      and asked(finding, none, no_bars) is :kept(written) {
    origins.one_has_a_bar(written.name, typed, stored.name)
  }
}
