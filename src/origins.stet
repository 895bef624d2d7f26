// What a stored name could have been, in the words that the claims about a file use. These only run
// saves forward, and don't depend on how the search works. None of this is built.
import ./big5
import ./escaping
import ./history { History, Save, Series }

// `typed` is a possible original of `stored`, in a file that holds `names`.
pub spec fn could_be(typed: [u8], stored: [u8], names: [[u8]]) -> Bool {
  any series: Series { becomes(typed, series, stored) and fits(series, names) }
}

// The same, whatever the file's other names have been through.
pub spec fn could_be_alone(typed: [u8], stored: [u8]) -> Bool {
  any series: Series { becomes(typed, series, stored) }
}

pub spec fn is_only_original(original: [u8], stored: [u8], names: [[u8]]) -> Bool {
  every typed: [u8] { could_be(typed, stored, names) == (typed == original) }
}

pub spec fn is_only_original_alone(original: [u8], stored: [u8]) -> Bool {
  every typed: [u8] { could_be_alone(typed, stored) == (typed == original) }
}

// `original` has a `|` straight after a character like 功, and by itself `stored` has another.
pub spec fn is_in_doubt(original: [u8], stored: [u8]) -> Bool {
  big5.has_bar_after_backslash(original)
    and any rival: [u8] { rival != original and could_be_alone(rival, stored) }
}

// It can only have been typed as it's stored, whenever that was.
pub spec fn is_undamaged(stored: [u8]) -> Bool {
  every typed: [u8] { could_be_alone(typed, stored) == (typed == stored) }
}

pub spec fn is_plain(name: [u8]) -> Bool {
  big5.could_be_typed(name) and every byte in name { byte is not '\\' | '|' }
}

pub spec fn have_one_history(names: [[u8]]) -> Bool {
  any series: Series { fits(series, names) }
}

pub spec fn are_saves_of(names: [[u8]], histories: [List<Save>]) -> Bool {
  (histories.size > 0) == have_one_history(names) and every saves in histories {
    every series: Series {
      if history.is_choice(series.firmwares, saves) { fits(series, names) }
    }
  }
}

pub spec fn becomes(typed: [u8], series: Series, stored: [u8]) -> Bool {
  series.firmwares.size > 0
    and big5.could_be_typed(typed)
    and escaping.saved(series.firmwares, typed) == stored
}

// A name that no saves could have produced has no say in the file's history.
pub spec fn fits(series: Series, names: [[u8]]) -> Bool {
  series.firmwares.size > 0 and every name in names {
    if has_original(name) { explains(series, name) }
  }
}

pub spec fn has_original(stored: [u8]) -> Bool {
  any series: Series { explains(series, stored) }
}

pub spec fn explains(series: Series, stored: [u8]) -> Bool {
  any typed: [u8] { becomes(typed, series, stored) }
}

// If one series explains each of the names, the search has found what they were.
proof fn is_found(series: Series, names: [List<u8>], histories: [History]) {
  require names.size <= Size.max_items(), history.are_histories_of(names, histories)
  require series.firmwares.size > 0, every name in names { explains(series, name) }
  claim any found in histories {
    found.names == names.map(name => escaping.unsaved(series.firmwares, name))
  }

  originals = names.map(name => escaping.unsaved(series.firmwares, name))
  prove every i in 0..names.size {
    becomes(originals[i], series, names[i]) and originals[i].size <= Size.max_items()
  } by {
    prove every typed: [u8] {
      if becomes(typed, series, names[i]) { originals[i] == typed }
    } by {
      escaping.unsaves(series.firmwares, typed)
    }
  }
}

pub proof fn found_alone(name: [u8], histories: [History]) {
  require history.are_histories_of([name], histories)
  claim has_original(name) == (histories.size > 0)
  claim every typed: [u8] {
    could_be_alone(typed, name) == any found in histories { found.names.get(0) == some(typed) }
  }

  prove every series: Series {
    if explains(series, name) { histories.size > 0 }
  } by {
    is_found(series, [name], histories)
  }

  if histories.first() is some(found) { found_together([name], histories, 0) }
}

// The histories give all of a name's possible originals, and no others.
pub proof fn found_together(names: [List<u8>], histories: [History], at: Size) {
  require at < names.size <= Size.max_items(), history.are_histories_of(names, histories)
  require every name in names { has_original(name) }
  claim every typed: [u8] {
    could_be(typed, names[at], names)
      == any found in histories { found.names.get(at) == some(typed) }
  }

  claim if have_one_history(names) { histories.size > 0 }

  prove every typed: [u8], series: Series {
    if becomes(typed, series, names[at]) and fits(series, names) {
      any found in histories { found.names.get(at) == some(typed) }
    }
  } by {
    is_found(series, names, histories)
    escaping.unsaves(series.firmwares, typed)
  }

  prove every found in histories {
    at < found.names.size and could_be(found.names[at], names[at], names)
  } by {
    is_possible(found, names, at)
  }
}

proof fn is_possible(found: History, names: [List<u8>], at: Size) {
  require at < names.size, found.is_true_of(names)
  claim at < found.names.size and could_be(found.names[at], names[at], names)
}

pub proof fn found_saves(names: [List<u8>], histories: [History]) {
  require names.size <= Size.max_items(), history.are_histories_of(names, histories)
  require every name in names { has_original(name) }
  claim are_saves_of(names, histories.map(found => found.saves))

  prove every found in histories {
    every series: Series {
      if history.is_choice(series.firmwares, found.saves) { fits(series, names) }
    }
  }

  prove every series: Series {
    if fits(series, names) { histories.size > 0 }
  } by {
    is_found(series, names, histories)
  }
}

// A name that could be its own original has no other.
pub proof fn has_no_rival(name: [u8]) {
  require name.size <= Size.max_items()
  claim if could_be_alone(name, name) { is_undamaged(name) }

  prove every own: Series, typed: [u8], rival: Series {
    if becomes(name, own, name) and becomes(typed, rival, name) { typed == name }
  } by {
    escaping.comes_from_itself(own.firmwares[own.firmwares.size - 1], name, rival.firmwares, typed)
  }
}

// Of any two originals of a name, one has a `|` straight after a character like 功.
pub proof fn one_has_a_bar(one: [u8], other: [u8], stored: [u8]) {
  require could_be_alone(one, stored), could_be_alone(other, stored)
  claim one == other or big5.has_bar_after_backslash(one) or big5.has_bar_after_backslash(other)

  if not big5.has_bar_after_backslash(one) and not big5.has_bar_after_backslash(other) {
    prove every ones: Series, others: Series {
      if becomes(one, ones, stored) and becomes(other, others, stored) { one == other }
    } by {
      escaping.never_meet(ones.firmwares, one, others.firmwares, other)
    }
  }
}

// No save changes a plain name, so it fits every history.
pub proof fn plain_says_nothing(name: [u8]) {
  require name.size <= Size.max_items(), is_plain(name)
  claim is_undamaged(name)
  claim every series: Series {
    if series.firmwares.size > 0 { explains(series, name) }
  }

  prove every series: Series {
    if series.firmwares.size > 0 { becomes(name, series, name) }
  } by {
    escaping.leaves_alone(series.firmwares, name)
  }

  prove becomes(name, Series { firmwares: [:v1] }, name)

  has_no_rival(name)
}

// The same saves fit both lists of names.
pub spec fn say_the_same(names: [[u8]], others: [[u8]]) -> Bool {
  every series: Series { fits(series, names) == fits(series, others) }
}

pub proof fn lose_nothing(kept: [List<u8>], names: [List<u8>]) {
  require every name in names { name.size <= Size.max_items() }
  require every name in kept { names.has(name) }
  require every name in names { kept.has(name) or is_plain(name) or not has_original(name) }
  claim say_the_same(kept, names)

  prove every series: Series {
    if fits(series, kept) { fits(series, names) }
  } by {
    prove every name in names {
      if is_plain(name) { explains(series, name) }
    } by {
      plain_says_nothing(name)
    }
  }
}
