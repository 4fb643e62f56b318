// Which lines `blocks` shows.
pub module

import feed/blocks { Summary }
import feed/timeline { BlockNumber }

// Both ends are included.
pub data NumberRange { first: BlockNumber, last: BlockNumber } where first <= last

pub NumberRange is Shown {
  fn text(self) -> Text { "{@first}-{@last}" }
}

pub NumberRange is FromText {
  misfit = "must be a block number such as 20, or a range from low to high such as 20-50"

  fn read(text: Str) -> NumberRange? {
    (first_word, last_word) = text.cut('-')
    first = try first_word.parse_digits(10)
    last = try (last_word else first_word).parse_digits(10)
    if first <= last { NumberRange { first, last } } else { none }
  }
}

pub data Selection { numbers: NumberRange?, only_changed: Bool }

internal fn Selection.keeps(self, summary: Summary) -> Bool {
  if @only_changed and not summary.was_changed { return false }
  range = @numbers else return true
  range.first <= summary.block.number <= range.last
}
