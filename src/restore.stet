// Makes a new backup that the appliance loads rightly, from what was recovered of a damaged one.
import ./legacy { Legacy, PortSetting }
import ./recovery { Entry, Finding }

pub type Restoration =
  | whole(List<u8>)
  | undecided(List<Entry>)  // These entries lack a choice, so there's no backup.

// A plain name that the old reader missed was only lost to damage on the line before it.
fn needs_choice(finding: Finding) -> Bool {
  finding.status() == :unresolved and finding is not :disputed(_, none)
}

pub fn restore(entries: [Entry]) -> Restoration {
  undecided = entries.filter(entry => needs_choice(entry.finding))
  if not undecided.is_empty() { return :undecided(undecided) }
  :whole(saved_once(entries.filter_map(entry => entry.finding.recovered())))
}

// The old reader removes one layer of backslashes, and knows nothing of Big5. So it undoes just
// what one save under v1 does.
fn saved_once(settings: [PortSetting]) -> List<u8> {
  // The old reader has read the result back as just these settings.
  claim any Legacy.read(bytes) returned readings {
    bytes == result and readings.map(reading => reading.setting) == settings
  }

  file = Legacy.write(settings, [:v1]) catch legacy.NameRefused(_) {
    panic("the old writer refused a name that could have been typed")
  }

  if Legacy.read(file).map(reading => reading.setting) != settings {
    panic("the old reader didn't read back what the old writer saved under v1")
  }

  file
}
