// The two rules about entered stems, as they're proved and as they're checked on each save.
part of state

// ## What's proved

pub spec fn State.has_entered_none_of(self, stems: [Stem], show_id: Text, grower_id: Text) -> Bool {
  every class_id: Text {
    are_apart(stems, @saved_vase((show_id, grower_id, class_id)))
  }
}

// Each entered stem is on its grower's bench just as it was entered, and isn't discarded.
pub spec fn State.keeps_entered_stems(self) -> Bool {
  every key: EntryKey {
    every stem in @saved_vase(key) { @saved_bench(key.0, key.1).keeps(stem) }
  }
}

// Whether `changed` keeps each entered stem that her saved bench does.
pub spec fn State.loses_no_entered_stem(
  self,
  changed: Bench,
  show_id: Text,
  grower_id: Text,
) -> Bool {
  every class_id: Text {
    every stem in @saved_vase((show_id, grower_id, class_id)) {
      if @saved_bench(show_id, grower_id).keeps(stem) { changed.keeps(stem) }
    }
  }
}

// A stem is known by its show, its grower and its number.
pub spec fn State.has_no_stem_in_two_entries(self) -> Bool {
  every one: EntryKey {
    every other: EntryKey {
      if one.0 == other.0 and one.1 == other.1 and one.2 != other.2 {
        are_apart(@saved_vase(one), @saved_vase(other))
      }
    }
  }
}

pub proof fn a_new_store_keeps_the_rules() {
  claim State {}.keeps_entered_stems() and State {}.has_no_stem_in_two_entries()
}

// ## What's checked

fn State.has_only_sound_entries(self) -> Bool {
  claim if result { @keeps_entered_stems() and @has_no_stem_in_two_entries() }

  for (show_id, grower_id, _) in @entries.all().keys() {
    if not @has_entered_stems(show_id, grower_id) { return false }
    if not @has_separate_entries(show_id, grower_id) { return false }
  }

  true
}

// Whether this grower's bench still has every stem that she has entered in this show.
fn State.has_entered_stems(self, show_id: Str, grower_id: Str) -> Bool {
  claim if result {
    every class_id: Text {
      every stem in @saved_vase((show_id, grower_id, class_id)) {
        @saved_bench(show_id, grower_id).keeps(stem)
      }
    }
  }

  kept = @benches.get((show_id, grower_id)).map(stored => inside(stored).kept_stems()) else []
  @entered_vases(show_id, grower_id).all(((_, vase)) => vase.all(stem => kept.has(stem)))
}

// Whether no number comes twice in this grower's entries in this show.
fn State.has_separate_entries(self, show_id: Str, grower_id: Str) -> Bool {
  claim if result {
    every one: Text {
      every other: Text {
        one == other
          or are_apart(
            @saved_vase((show_id, grower_id, one)),
            @saved_vase((show_id, grower_id, other)),
          )
      }
    }
  }

  has_no_number_twice(@entered_vases(show_id, grower_id))
}

fn has_no_number_twice(vases: [(Text, List<Stem>)]) -> Bool {
  claim if result {
    every i, one in vases {
      every j, other in vases { i == j or are_apart(one.1, other.1) }
    }
  }

  var numbers = Set<Int>()
  for at, (_, vase) in vases {
    invariant every i in 0..at {
      every stem in vases[i].1 { numbers.has(stem.number) }
    }

    invariant every j in 0..at {
      every i in 0..j { are_apart(vases[i].1, vases[j].1) }
    }

    for done, stem in vase {
      invariant every i in 0..at {
        every other in vases[i].1 { numbers.has(other.number) }
      }

      invariant every k in 0..done { numbers.has(vase[k].number) }
      invariant every k in 0..done {
        every i in 0..at {
          every other in vases[i].1 { other.number != vase[k].number }
        }
      }

      if not numbers.add(stem.number) { return false }
    }
  }

  true
}

// Each has its class's id.
fn State.entered_vases(self, show_id: Str, grower_id: Str) -> List<(Text, List<Stem>)> {
  claim every class_id: Text {
    if @entries.row((show_id, grower_id, class_id)) is not none {
      any found in result {
        found.0 == class_id and identical(found.1, @saved_vase((show_id, grower_id, class_id)))
      }
    }
  }

  rows = @entries.all().under((show_id, grower_id)).to_list()
  rows.map(((key, stored)) => (key.2, inside(stored).stems))
}
