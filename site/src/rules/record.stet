// A score or a fill, as the browser saves it: each is one text, under a key of its own.
import json

import ./best_scores { Earned }
import ./fills { Fill }

pub type Record = score(Earned) | fill(Fill)

const score_prefix = "score/"
const fill_prefix = "fill/"

pub fn Record.key(self) -> Text {
  match self {
    :score(earned) => "{score_prefix}{earned.id()}"
    :fill(fill) => "{fill_prefix}{fill.id()}"
  }
}

pub fn Record.text(self) -> Text {
  match self {
    :score(earned) => json.encode(earned)
    :fill(fill) => json.encode(fill)
  }
}

// It's none if the text is damaged, or isn't what belongs under this key.
pub fn parse(key: Str, text: Str) -> Record? {
  claim if result is some(record) { record.key() == key }

  record: Record = if key.starts_with(score_prefix) {
    :score(try json.try_decode<Earned>(text))
  } else {
    :fill(try json.try_decode<Fill>(text))
  }

  if record.key() == key { record } else { none }
}

// What's saved reads back as itself, so no two records can share both a key and a text.
pub proof fn reads_back(record: Record) { claim parse(record.key(), record.text()) == record }
