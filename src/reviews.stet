// The reviewers' side: what they say of translations, and the files that they say it in.
import json { Json }
import ./dialogue { Source }

// One entry of a reviewer's file. `wrong` marks a text, and `right` is a correction.
pub data Review {
  language: Text,
  file: Text,
  wrong: Text? = none,
  right: Text? = none,
  comment: Text? = none,
}

// A text that a reviewer has marked wrong.
pub data Mark { wrong: Text, comment: Text? = none }

pub fn Review.mark_in(self, language: Str) -> Mark? {
  if @language == language { Mark { wrong: try @wrong, comment: @comment } } else { none }
}

pub fn Review.mark_on(self, language: Str, text: Str) -> Mark? {
  if @wrong == text { @mark_in(language) } else { none }
}

// What one file says of each source, in the order of its entries. The memory has the same entries
// by source, as SourceReviews.
pub type ReviewFile = Map<Source, List<Review>>

// What's new in a language's folder. A file that was removed is here with no reviews.
pub data Findings {
  language: Text,
  changed_files: Map<Text, ReviewFile> = Map(),
  is_broken: Bool = false,  // The folder can't be listed, or one of its files can't be read.
}

data WrittenEntry { source: Source, wrong: Text?, right: Text?, comment: Text? }
  where wrong is not none or right is not none, "an entry needs wrong, right or both"

data WrittenReviews is Json { lines: List<WrittenEntry> }

// An unknown field is refused, since a misspelled "context" would otherwise review another line.
pub fn parse(contents: [u8], language: Str, file: Str) -> ReviewFile {
  var found = ReviewFile()

  // allow(mass-assignment): a reviewer names a source by all of its fields.
  for written in json.decode_strict<WrittenReviews>(contents).lines {
    WrittenEntry { source, wrong, right, .. } = written
    comment = if written.comment == "" { none } else { written.comment }
    found.get_or_insert(source, []).push(Review { language, file, wrong, right, comment })
  }

  found
}
