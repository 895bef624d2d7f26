// Makes a new backup that the appliance loads rightly, from what was recovered of a damaged one.
import ./backup
import ./big5
import ./choices { Action, Choice }
import ./legacy { Legacy, PortSetting }
import ./recovery { Entry, Finding, Recovery }
import ./repair

pub type Restoration =
  | whole(List<u8>)
  | undecided(List<Entry>)  // These entries lack a choice, so there's no backup.

// What becomes of one entry.
type Decision = kept(PortSetting) | left_out | undecided

// A mistake in the choices fails with `Mistakes`, even if other entries lack a choice.
pub fn restore(found: Recovery, wanted: [Choice], no_bars: Bool) -> Restoration {
  actions = choices.by_line(wanted, found)
  var settings = List<PortSetting>(), undecided = List<Entry>()
  for entry in found.entries {
    match decide(entry.finding, actions.get(entry.line_number), no_bars) {
      :kept(setting) => settings.push(setting)
      :left_out => {}
      :undecided => undecided.push(entry)
    }
  }

  if undecided.is_empty() { :whole(saved_once(settings)) } else { :undecided(undecided) }
}

fn decide(finding: Finding, action: Action?, no_bars: Bool) -> Decision {
  setting = finding.recovered() else return if action == :clear { :left_out } else { :undecided }
  if not choices.needs_choice(finding) { return :kept(setting) }
  match action {
    some(:clear) => :kept(PortSetting { ..setting, name: [] })
    some(:pick(n)) => take_candidate(finding.candidates()[n - 1], setting)
    none if no_bars and without_bars(finding.candidates()) is some(name) =>
      take_candidate(name, setting)
    none => :undecided
  }
}

// No two candidates are like this (see `origins.one_has_a_bar`), so their order doesn't matter.
fn without_bars(candidates: [List<u8>]) -> List<u8>? {
  candidates.first_where(name => not big5.shows_bar_after_backslash(name))
}

// Like a repair, a candidate has to be reproduced by the old writer.
fn take_candidate(name: [u8], stored: PortSetting) -> Decision {
  if not repair.replays_alone(name, stored, backup.record_line(stored)) { return :undecided }
  :kept(PortSetting { ..stored, name })
}

// The old reader removes one layer of backslashes, and knows nothing of Big5. So it undoes just
// what one save under v1 does.
fn saved_once(settings: [PortSetting]) -> List<u8> {
  // The old reader has read the result back as just these settings.
  claim any Legacy.read(bytes) returned readings {
    bytes == result and readings.map(reading => reading.setting) == settings
  }

  file = Legacy.write(settings, [:v1]) catch legacy.NameRefused(_) {
    panic("the old writer refused a name that could have been typed")
  }

  if Legacy.read(file).map(reading => reading.setting) != settings {
    panic("the old reader didn't read back what the old writer saved under v1")
  }

  file
}
