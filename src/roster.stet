// The translators whom the studio works with.
import json { Json }

// A name that's used in addresses and for folders, such as "anna" or "pt-BR".
pub type Name = Text where is_name(it), "must be ASCII letters, digits, - or _"

fn is_name(text: Str) -> Bool {
  not text.is_empty() and text.bytes.all(b => b.is_letter() or b.is_digit() or b is '-' | '_')
}

// `capacity` is the most words that they may have on order at once, in all languages together.
pub data Translator { name: Name, languages: List<Name>, capacity: Size }

pub data Roster is Json { translators: List<Translator> }
  where has_unique_names(translators), "two translators have the same name"

fn has_unique_names(translators: [Translator]) -> Bool {
  every i in 0..translators.size {
    every j in 0..i { translators[i].name != translators[j].name }
  }
}

pub spec fn has_no_repeats(names: [Text]) -> Bool {
  every i in 0..names.size {
    every j in 0..i { names[i] != names[j] }
  }
}

// The game is translated into every language that someone offers.
pub fn Roster.languages(self) -> List<Text> {
  claim has_no_repeats(result)
  claim every language: Text {
    result.has(language) == any translator in @translators {
      any it in translator.languages { it == language }
    }
  }

  var languages = List<Text>()
  for at, translator in @translators {
    // The proof is slow without this.
    invariant every language: Text {
      languages.has(language) == any i in 0..at {
        any it in @translators[i].languages { it == language }
      }
    }

    for language in translator.languages { languages.push_unique(language) }
  }

  languages
}
