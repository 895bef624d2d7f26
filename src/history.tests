import sim
import ./samples { Piece, Saves, encoded, spelled, stored_after }

fn inferred(stored: [Str]) -> List<History> { infer(stored.map(name => encoded(name))) }

fn history(names: [Str], take saves: List<Save>) -> History {
  History { names: names.map(name => encoded(name)), saves }
}

test "undamaged names show one save" {
  expect inferred([]) == [history([], [[:v1, :v2, :v3]])]
  expect inferred(["uplink"]) == [history(["uplink"], [[:v1, :v2, :v3]])]
  expect inferred(["許"]) == [history(["許"], [[:v3]])]
}

test "the backslashes tell how many saves there were, and under which firmware" {
  expect inferred([`許\\\`]) == [history(["許"], [[:v1, :v2], [:v1, :v2]])]
  expect inferred([`許\\\\`]) == [history(["許"], [[:v1, :v2], [:v3], [:v3]])]
}

test "a name can have two originals, until another name rules one out" {
  expect inferred(["功|"]) == [history(["四"], [[:v1, :v3]])]
  expect inferred([`功\|`]) == [history(["功|"], [[:v3]]), history(["四"], [[:v1, :v3], [:v3]])]
  expect inferred([`功\|`, `a\|b`]) == [history(["功|", "a|b"], [[:v3]])]
  expect inferred([`功\|`, `許\\`]) == [history(["四", "許"], [[:v1], [:v3]])]
}

test "some names have no history, or none in common" {
  expect inferred([each(`a\\b`, "\u{b3}", "a\tb")]) == []
  expect inferred([`許\`, `許\\\`]) == []
  expect inferred(["許", "四"]) == []
}

// Every way to choose one firmware for each save.
fn choices(saves: [Save]) -> List<List<Firmware>> {
  first = saves.first() else return [[]]
  choices(saves[1..]).flat_map(later => first.map(firmware => [firmware] + later))
}

// These needn't have come from the writer, so most have no history.
test "every history of any short damage replays in C, with each choice of firmwares" {
  bytes: List<u8> = ['\\', '|', 'a', 0xa5]
  var names: List<List<u8>> = [[]], replays = 0
  for _ in 0..7 {
    names = names.flat_map(name => bytes.map(byte => name + [byte]))
    for name in names {
      for found in infer([name]) {
        for firmwares in choices(found.saves) {
          expect stored_after(found.names[0], firmwares) == name
          replays += 1
        }
      }
    }
  }

  expect replays > 1000
}

test "what was typed is always found, and each firmware that's named replays in C" (
  spellings: List<List<Piece>>,
  saves: Saves,
) {
  typed = spellings.map(pieces => spelled(pieces))
  stored = typed.map(name => stored_after(name, saves))
  histories = infer(stored)
  expect histories.any(found => found.names == typed)

  for found in histories {
    firmwares = found.saves.map(save => save[Sim.below(save.size)])
    expect found.names.map(name => stored_after(name, firmwares)) == stored
  }
}
