import random

// Some of these differ by little, and they still mustn't be taken for one variety.
const names: List<Text> = [
  "Alec's Red", "Alec Red", "Étoile de Hollande", "Veterans' Honor", "Peace", "Peace 2", "Piece",
]

const apostrophes: List<Text> = ["", "'", "’", "‘", "‛", "ʼ", "ʻ", "′", "`", "´", "＇"]

// These all come before U+FFFF.
const characters: List<Char> = List.filled_by(0x10000, i => u32(i)).filter_map(Char.of)
const spaces: List<Char> = characters.filter(c => c.is_space())
const unseen: List<Char> = characters.filter(unicode.is_default_ignorable)

// The name as some keyboard or some paste might give it.
fn retyped(name: Str, seed: u32) -> Text {
  var rng = random.new(seed), typed = ""
  for c in (if rng.below(2) == 0 { unicode.nfd(" {name} ") } else { " {name} " }).chars {
    if rng.below(12) == 0 { typed.push_char(unseen[rng.below(unseen.size)]) }
    match c {
      ' ' => for _ in 0..=rng.below(3) { typed.push_char(spaces[rng.below(spaces.size)]) }
      '\'' => typed.add(apostrophes[rng.below(apostrophes.size)])
      else => typed.push_char(if rng.below(2) == 0 { unicode.upper_char(c) } else { c })
    }
  }

  typed
}

test "two stems are of one variety just if they have the same name, however each was typed" (
  first_seed: u32,
  second_seed: u32,
) {
  for first in names {
    for second in names {
      var own = Bench {}
      own.add_stems(tidy(retyped(first, first_seed)), :red, :perfect, 1)
      own.add_stems(tidy(retyped(second, second_seed)), :red, :perfect, 1)
      expect (own.stems[0].variety == own.stems[1].variety) == (first == second)
    }
  }
}
