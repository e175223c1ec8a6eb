// All that the reviewers' files say of one source. An import may repeat an entry for every line
// that has the source, so nothing that's done for each line may copy or search the repeats.
import ./reviews { Mark, Review }

// Only `all` is saved. But `stet accept` takes any change to these fields, even to their `pub`,
// or to `new`, for one in the saved data, which older builds then refuse.
pub type SourceReviews {
  pub readonly all: Frozen<List<Review>>,

  // These positions skip the repeats, and run from the last backward. In each language, they have
  // the last entry with each value of `right`, and with each value of `wrong` and its comment. None
  // is a value too, so read them through `corrections_in` and `distinct_marks_on`, which skip it.
  pub readonly corrections: List<Size>,
  marks: List<Size>,
}
  claim are_backward(@corrections, @all.size) and are_backward(@marks, @all.size)
  claim every i, it in @all.value {
    (any at in @corrections {
      at >= i and @all[at].language == it.language and @all[at].right == it.right
    })
      and any at in @marks {
        @all[at].language == it.language and @all[at].wrong == it.wrong
      }
  }

pub SourceReviews is StandIn {
  is_lossless = true
  fn stand_in(self) -> List<Review> { copy @all.value }
  fn from_stand_in(take all: List<Review>) -> SourceReviews? { SourceReviews(all) }
}

pub fn SourceReviews.new(take all: List<Review>) -> SourceReviews {
  claim result.all.value == all

  corrections = last_of_each(all.map(it => (copy it.language, copy it.right)))
  marks = last_of_each(all.map(it => {
    (copy it.language, copy it.wrong, if it.wrong is none { none } else { copy it.comment })
  }))

  SourceReviews { all: Frozen.of(all), corrections, marks }
}

pub spec fn are_backward(positions: [Size], size: Int) -> Bool {
  every i in 0..positions.size {
    positions[i] < size and every j in 0..i { positions[j] > positions[i] }
  }
}

fn last_of_each<K: Key + Copy>(keys: [K]) -> List<Size> {
  claim are_backward(result, keys.size)
  claim every i, key in keys {
    any at in result { at >= i and keys[at] == key }
  }

  var found = List<Size>(), seen = Set<K>()
  for at, key in reverse keys {
    invariant every it in found { it >= at }
    invariant are_backward(found, keys.size)
    invariant every known in seen {
      any it in found { keys[it] == known }
    }

    if seen.add(key) { found.push(at) }
  }

  found
}

// `at` is the position of the last entry that gives it, and `file` is that entry's.
pub data Correction { at: Size, text: Str, file: Str }

// Returns each different correction, from the last backward.
pub fn SourceReviews.corrections_in(self, language: Str) -> List<Correction> {
  claim every i, it in result {
    it.at < @all.size
      and @all[it.at].language == language
      and @all[it.at].right == it.text
      and every j in 0..i { result[j].at > it.at }
  }

  claim every at, review in @all.value {
    if review.language == language and review.right is some(text) {
      any it in result { it.at >= at and it.text == text }
    }
  }

  var found = List<Correction>()
  for done, at in @corrections {
    invariant every earlier in @corrections[..done] {
      if @all[earlier].language == language and @all[earlier].right is some(text) {
        any it in found { it.at == earlier and it.text == text }
      }
    }

    review = @all[at]
    if review.language == language and review.right is some(text) {
      found.push(Correction { at, text, file: review.file })
    }
  }

  found
}

// Translators are told of a mark each time that it's given, in `revise` and in a rejection. So this
// goes through every entry, which is fine once for each item that's ordered.
pub fn SourceReviews.marks_in(self, language: Str) -> List<Mark> {
  @all.filter_map(it => it.mark_in(language))
}

// The same, for a text that has been delivered.
pub fn SourceReviews.marks_on(self, language: Str, text: Str) -> List<Mark> {
  claim result.is_empty() == every it in @all.value { it.language != language or it.wrong != text }

  @all.filter_map(it => it.mark_on(language, text))
}

// This skips the repeats, so it's the one for whatever is done for each line, as publishing is.
pub fn SourceReviews.distinct_marks_on(self, language: Str, text: Str) -> List<Mark> {
  claim result.is_empty() == every it in @all.value { it.language != language or it.wrong != text }

  @marks.filter_map(at => @all[at].mark_on(language, text)).reversed()
}
