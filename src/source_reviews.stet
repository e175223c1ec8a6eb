// All that the reviewers' files say of one source. An import may repeat an entry for every line
// that has the source, so nothing that's done for each line may copy or search the repeats.
import ./reviews { Review }

pub type SourceReviews {
  pub readonly all: Frozen<List<Review>>,

  // Where each different correction, and each different mark, is last given, from the last
  // backward.
  pub readonly corrections: List<Size>,
  marks: List<Size>,
}
  claim are_backward(@corrections, @all.size) and are_backward(@marks, @all.size)
  claim every i, it in @all.value {
    (any at in @corrections {
      at >= i and @all[at].language == it.language and @all[at].right == it.right
    })
      and any at in @marks {
        @all[at].language == it.language and @all[at].wrong == it.wrong
      }
  }

pub SourceReviews is StandIn {
  is_lossless = true
  fn stand_in(self) -> List<Review> { copy @all.value }
  fn from_stand_in(take all: List<Review>) -> SourceReviews? { SourceReviews(all) }
}

pub fn SourceReviews.new(take all: List<Review>) -> SourceReviews {
  claim result.all.value == all

  corrections = last_of_each(all.map(it => (copy it.language, copy it.right)))
  marks = last_of_each(all.map(it => {
    (copy it.language, copy it.wrong, if it.wrong is none { none } else { copy it.comment })
  }))

  SourceReviews { all: Frozen.of(all), corrections, marks }
}

pub spec fn are_backward(positions: [Size], size: Int) -> Bool {
  every i in 0..positions.size {
    positions[i] < size and every j in 0..i { positions[j] > positions[i] }
  }
}

fn last_of_each<K: Key + Copy>(keys: [K]) -> List<Size> {
  claim are_backward(result, keys.size)
  claim every i, key in keys {
    any at in result { at >= i and keys[at] == key }
  }

  var found = List<Size>(), seen = Set<K>()
  for at, key in reverse keys {
    invariant every it in found { it >= at }
    invariant are_backward(found, keys.size)
    invariant every known in seen {
      any it in found { keys[it] == known }
    }

    if seen.add(key) { found.push(at) }
  }

  found
}

// Returns the marks on a text, without repeats.
pub fn SourceReviews.marks_on(self, language: Str, text: Str) -> List<Review> {
  claim result.is_empty() == every it in @all.value { it.language != language or it.wrong != text }

  @marks.filter(at => @all[at].marks(language, text)).reversed().map(at => copy @all[at])
}
