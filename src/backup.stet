// Reads the layout of a backup, which legacy/portcfg.h describes. Names are left as they're stored.
import ./big5
import ./legacy { PortSetting }

pub const header = "#PORTS\n"

pub table NotABackup | message: LogLine {
  no_header          | "not a backup, which begins with #PORTS and LF"
  second_header      | "more than one backup, so split it before each #PORTS"
}

// `bytes` has no LF. `setting` is none unless the line is a whole record.
pub data Line { number: Int, bytes: List<u8>, setting: PortSetting? }

// Returns every line after the header.
pub fn parse(file: [u8]) -> List<Line> {
  claim succeeds == is_one_backup(file)
  claim if succeeds { are_lines_of(file, result) }

  var rest = file.strip_prefix(header) else fail NotABackup.no_header

  // Each backup has its own history, so its names mustn't be taken as evidence about another's. One
  // that was cut short puts the next header in the middle of a line.
  if rest.contains(header) { fail NotABackup.second_header }

  var lines = List<Line>()
  while not rest.is_empty() {
    invariant parts_of(file) == lines.map(line => line.bytes) + rest.parts('\n')

    (bytes, after) = rest.cut('\n')

    // A line with no LF was cut short, so its last `|` may be one inside the name.
    setting = if after is none { none } else { parse_record(bytes) }
    lines.push(Line { number: lines.size + 2, bytes, setting })
    rest = after else break
  }

  lines
}

// No record ends with #PORTS, so the old writer never repeats the header.
pub spec fn is_one_backup(file: [u8]) -> Bool {
  file.starts_with(header) and not file[header.size..].contains(header)
}

// No line is left out. What follows the last LF is a line too, unless it's empty.
pub spec fn are_lines_of(file: [u8], lines: [Line]) -> Bool {
  parts = parts_of(file)
  lines.size == (if parts[parts.size - 1].size == 0 { parts.size - 1 } else { parts.size })
    and every index, line in lines { is_line_of(file, index, line) }
}

spec fn is_line_of(file: [u8], index: Int, line: Line) -> Bool {
  has_lf = index < parts_of(file).size - 1
  line.number == index + 2
    and parts_of(file).get(index) == some(line.bytes)
    and every setting: PortSetting {
      (line.setting == some(setting)) == (has_lf and is_record(line.bytes, setting))
    }
}

spec fn parts_of(file: [u8]) -> [[u8]] { file[min(header.size, file.size)..].parts('\n') }

// The line spells this setting as the old writer does, and the name ends with a whole character.
pub spec fn is_record(line: [u8], setting: PortSetting) -> Bool {
  line == spelling(setting) and not big5.is_second_half(setting.name, setting.name.size)
}

pub spec fn spelling(setting: PortSetting) -> [u8] {
  decimal(setting.number) + ['|'] + setting.name + ['|'] + decimal(setting.vlan)
}

// The line that `setting` was read from.
pub fn record_line(setting: PortSetting) -> List<u8> {
  claim result == spelling(setting)

  concat(["{setting.number}|", setting.name, "|{setting.vlan}"])
}

fn parse_record(line: [u8]) -> PortSetting? {
  // Every record is read, with its own port, name and VLAN, and nothing else is.
  claim if result is some(setting) { is_record(line, setting) } by {
    if find_separators(line) is some((left, right)) {
      big5.reads_alone(line[..left + 1], line[left + 1..right], line[right..], right - left - 1)
    }
  }

  claim every setting: PortSetting {
    if is_record(line, setting) { result == some(setting) }
  } by {
    splits_at_the_name(line, setting)
  }

  // Half of a character is never treated as a separator.
  claim if result is some(setting) {
    find_separators(line) is some((left, right))
      and is_whole_bar(line, left)
      and is_whole_bar(line, right)
      and setting.name == line[left + 1..right]
  }

  (first, last) = try find_separators(line)
  PortSetting {
    number: try parse_number(line[..first]),
    name: line[first + 1..last],
    vlan: try parse_number(line[last + 1..]),
  }
}

// Backslashes can't be trusted until the history is known. But only a name can hold a `|`, so the
// separators are the outermost two.
fn find_separators(line: [u8]) -> (Size, Size)? {
  claim if result is some((left, right)) { are_outermost_bars(line, left, right) }
  claim every left: Size, right: Size {
    if are_outermost_bars(line, left, right) { result == some((left, right)) }
  }

  bars = big5.positions_of(line, '|')
  if bars.size < 2 { return none }
  (bars[0], bars[bars.size - 1])
}

spec fn are_outermost_bars(line: [u8], left: Int, right: Int) -> Bool {
  left < right
    and is_whole_bar(line, left)
    and is_whole_bar(line, right)
    and every at in 0..line.size {
      if is_whole_bar(line, at) { left <= at <= right }
    }
}

spec fn is_whole_bar(line: [u8], at: Int) -> Bool {
  line.get(at) == '|' and not big5.is_second_half(line, at)
}

// Accepts a number only as the old writer spells it, since no other spelling could be replayed.
fn parse_number(digits: [u8]) -> u16? {
  claim if result is some(number) { digits == decimal(number) } by { one_decimal(digits) }
  claim every number: u16 {
    if digits == decimal(number) { result == some(number) }
  }

  if digits.size > 1 and digits[0] == '0' { return none }
  u16.of(try digits.parse_digits(10))
}

// A number holds no `|` and no half of a character, so it can't move a separator.
proof fn splits_at_the_name(line: [u8], setting: PortSetting) {
  require is_record(line, setting)

  spec left = decimal(setting.number).size
  spec right = left + 1 + setting.name.size
  claim are_outermost_bars(line, left, right)
  claim line[..left] == decimal(setting.number)
    and line[left + 1..right] == setting.name
    and line[right + 1..] == decimal(setting.vlan)

  big5.reads_alone(
    decimal(setting.number) + ['|'],
    setting.name,
    ['|'] + decimal(setting.vlan),
    setting.name.size,
  )
}
