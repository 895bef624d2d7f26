// What a stored name could have been, in the words that the claims about a file use. These only run
// saves forward, and don't depend on how the search works. None of this is built.
import ./big5
import ./escaping
import ./history { History, Series }

// `typed` is a possible original of `stored`, in a file that holds `names`.
pub spec fn could_be(typed: [u8], stored: [u8], names: [[u8]]) -> Bool {
  any series: Series { becomes(typed, series, stored) and fits(series, names) }
}

pub spec fn becomes(typed: [u8], series: Series, stored: [u8]) -> Bool {
  series.firmwares.size > 0
    and big5.could_be_typed(typed)
    and escaping.saved(series.firmwares, typed) == stored
}

// A name that no saves could have produced has no say in the file's history.
pub spec fn fits(series: Series, names: [[u8]]) -> Bool {
  every name in names {
    if has_original(name) { explains(series, name) }
  }
}

pub spec fn has_original(stored: [u8]) -> Bool {
  any series: Series { explains(series, stored) }
}

pub spec fn explains(series: Series, stored: [u8]) -> Bool {
  any typed: [u8] { becomes(typed, series, stored) }
}

// If one series explains each of the names, the search has found what they were.
proof fn is_found(series: Series, names: [List<u8>], histories: [History]) {
  require names.size <= Size.max_items(), history.are_histories_of(names, histories)
  require series.firmwares.size > 0, every name in names { explains(series, name) }
  claim any found in histories {
    found.names == names.map(name => escaping.unsaved(series.firmwares, name))
  }

  originals = names.map(name => escaping.unsaved(series.firmwares, name))
  prove every i in 0..names.size {
    becomes(originals[i], series, names[i]) and originals[i].size <= Size.max_items()
  } by {
    prove explains(series, names[i])
    prove every typed: [u8] {
      if becomes(typed, series, names[i]) { originals[i] == typed }
    } by {
      escaping.unsaves(series.firmwares, typed)
    }
  }

  prove history.leads_by(series.firmwares, originals, names)
  prove history.is_original(originals, names)
}

pub proof fn found_alone(name: [u8], histories: [History]) {
  require history.are_histories_of([name], histories)
  claim has_original(name) == (histories.size > 0)

  prove every series: Series {
    if explains(series, name) { histories.size > 0 }
  } by {
    is_found(series, [name], histories)
  }

  if histories.first() is some(found) {
    prove found.is_true_of([name])
    prove every series: Series {
      if series.firmwares.size > 0 and history.leads_by(series.firmwares, found.names, [name]) {
        has_original(name)
      }
    } by {
      prove becomes(found.names[0], series, name)
      prove explains(series, name)
    }
  }
}
