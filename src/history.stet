// Sums up the forms that a vase has had since its grower last confirmed or chose it, or since it
// appeared. She may have made any of the moves between them, so the real vase has all the stems of
// `in_all`, and none but those of `in_any`.

// The lists have stems' numbers, in order. A vase that goes without has a form with no stems.
pub data History {
  latest: List<Int>,
  in_any: List<Int>,
  in_all: List<Int>,

  // The numbers of the first and last replans that changed it. They only count while it's in doubt.
  first_replan: Int = 0,
  last_replan: Int = 0,
}

pub fn History.new(form: [Int]) -> History {
  History { latest: form.sorted(), in_any: form.sorted(), in_all: form.sorted() }
}

fn History.is_in_doubt(self) -> Bool { @in_any != @in_all }

pub fn History.followed_by(self, form: [Int], replan: Int) -> History {
  // No form is ever forgotten, and none is made up.
  claim every number: Int {
    result.in_any.has(number) == (@in_any.has(number) or form.has(number))
      and result.in_all.has(number) == (@in_all.has(number) and form.has(number))
  }

  latest = form.sorted()
  History {
    latest,
    in_any: (@in_any + form.filter(number => not @in_any.has(number))).sorted(),
    in_all: @in_all.filter(number => form.has(number)),
    first_replan: if @is_in_doubt() { @first_replan } else { replan },
    last_replan: if latest == @latest { @last_replan } else { replan },
  }
}

// These stems are sure to be somewhere else.
pub fn History.without(self, moved: Set<Int>) -> History {
  History {
    ..self,
    latest: @latest.filter(number => not moved.has(number)),
    in_any: @in_any.filter(number => not moved.has(number)),
    in_all: @in_all.filter(number => not moved.has(number)),
  }
}
