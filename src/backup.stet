// Reads the layout of a backup, which legacy/portcfg.h describes. Names are left as they're stored.
import ./big5
import ./legacy { PortSetting }

pub const header = "#PORTS\n"

pub data NotABackup {}

// `bytes` has no LF. `setting` is none unless the line is a whole record.
pub data Line { number: Int, bytes: List<u8>, setting: PortSetting? }

// Returns every line after the header.
pub fn parse(file: [u8]) -> List<Line> {
  var rest = file.strip_prefix(header) else fail NotABackup {}
  var lines = List<Line>()
  while not rest.is_empty() {
    (bytes, after) = rest.cut('\n')

    // A line with no LF was cut short, so its last `|` may be one inside the name.
    setting = if after is none { none } else { parse_record(bytes) }
    lines.push(Line { number: lines.size + 2, bytes, setting })
    rest = after else break
  }

  lines
}

fn parse_record(line: [u8]) -> PortSetting? {
  // Half of a character is never treated as a separator.
  claim if result is some(setting) {
    find_separators(line) is some((left, right))
      and is_whole_bar(line, left)
      and is_whole_bar(line, right)
      and setting.name == line[left + 1..right]
  }

  (first, last) = try find_separators(line)
  PortSetting {
    number: try parse_number(line[..first]),
    name: line[first + 1..last],
    vlan: try parse_number(line[last + 1..]),
  }
}

// Backslashes can't be trusted until the history is known. But only a name can hold a `|`, so the
// separators are the outermost two.
fn find_separators(line: [u8]) -> (Size, Size)? {
  bars = big5.positions_of(line, '|')
  if bars.size < 2 { return none }
  (bars[0], bars[bars.size - 1])
}

spec fn is_whole_bar(line: [u8], at: Int) -> Bool {
  line.get(at) == '|' and not big5.is_second_half(line, at)
}

// Accepts a number only as the old writer spells it, since no other spelling could be replayed.
fn parse_number(digits: [u8]) -> u16? {
  if digits.size > 1 and digits[0] == '0' { return none }
  u16.of(try digits.parse_digits(10))
}
