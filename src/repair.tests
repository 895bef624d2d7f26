import ./samples { encoded }

// Judges the first name, in a file that holds them all.
fn outcome(stored: [Str]) -> Outcome {
  names = stored.map(name => encoded(name))
  setting = PortSetting { number: 7, name: names[0], vlan: 20 }
  Evidence.gather(names).judge(encoded("7|{stored[0]}|20"), setting)
}

test "a name with one original is repaired, once its saves have been replayed" {
  expect outcome([`成功\\`]) == :repaired(encoded("成功"))
  expect Legacy.write.calls.map(call => call.args.saves) == [[:v1, :v3]]
}

test "a repair is refused if the old writer gives other bytes" {
  Legacy.write.answer_next(encoded("#PORTS\n7|成功\\|20\n"))
  expect outcome([`成功\\`]) == :not_replayed
}

test "a name with two originals is left alone, unless another name settles it" {
  expect outcome([`愧\|議室`]) == :ambiguous([encoded("愧|議室"), encoded("會議室")])
  expect outcome([`愧\|議室`, `許\\`]) == :repaired(encoded("會議室"))
}

test "a name that the others settle as `愧|` is left alone, unless that's its only original" {
  expect outcome([`愧\|議室`, `a\|b`]) == :doubtful([encoded("愧|議室"), encoded("會議室")])
  expect outcome([`愧\|功|`, `a\|b`]) == :repaired(encoded("愧|四"))
}

test "a failed replay is reported as that, even if the name is in doubt too" {
  Legacy.write.answer_next(encoded("#PORTS\n7|愧|議室|20\n"))
  expect outcome([`愧\|議室`, `a\|b`]) == :not_replayed
}

test "a name that no save damaged is intact" {
  expect outcome([each("許功蓋", "會議室")]) == :intact
  expect outcome(["許", `功\`]) == :intact
}

test "a name that no saves explain doesn't block the others" {
  expect outcome([`a\b`, `許\`]) == :unexplained
  expect outcome([`許\`, `a\b`]) == :repaired(encoded("許"))
}

test "a name with no history in common with the others is repaired by its own saves" {
  expect outcome([`許\`, `蓋\`, `功\\\`]) == :repaired_alone(encoded("許"))
  expect outcome([`功\\\`, `蓋\`]) == :repaired_alone(encoded("功"))
  expect Legacy.write.calls.map(call => call.args.saves) == [[:v1], [:v1, :v1]]
}

test "and so is one that holds `愧|`, if that's its only original" {
  expect outcome([`愧\|功|`, `許\`]) == :repaired_alone(encoded("愧|四"))
}

test "a name that its own saves don't reproduce is still listed with its original" {
  Legacy.write.answer_next(encoded("#PORTS\n7|許|20\n"))
  expect outcome([`許\`, `功\\\`]) == :conflicting([encoded("許")])
}

type RefusingWriter {}

RefusingWriter is Legacy {
  fn write(self, _settings: [PortSetting], _saves: [legacy.Firmware]) -> List<u8> {
    fail legacy.NameRefused {}
  }

  fn read(self, _backup: [u8]) -> List<legacy.OldReading> { [] }
}

test "a repair is refused if the old writer won't take the name" with Legacy = RefusingWriter {} {
  expect outcome([`成功\\`]) == :not_replayed
  expect outcome([`許\`, `功\\\`]) == :conflicting([encoded("許")])
}

test "without one history, an undamaged name is still intact, and a damaged one has all its originals" {
  expect outcome(["許", "四"]) == :intact
  expect outcome([`功\|`, `許\`]) == :conflicting([encoded("功|"), encoded("四")])
}

test "a name that every history agrees on is resolved, though its neighbor isn't" {
  expect outcome(["許", `功\|`]) == :intact
  expect outcome([`功\|`, "許"]) is :ambiguous(_)
}
