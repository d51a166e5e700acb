// What each word of a saved copy holds.
import ./frame { Words, word_count }
import ./units { min_decicelsius }

// A word is the sum of its fields, each times its unit. So a field that shares a word has to stay
// under the next one's unit.
//
// Copies that are already saved have to go on restoring. A new field can go at the top of a word
// that has room, if 0 suits those copies. Any other change needs a new `frame.format_tag`.
pub table Field     | word: Int | unit: Int {
  format_tag        | 0         | 1
  fingerprint       | 1         | 1

  basis             | 2         | 1
  unseen            | 2         | 4
  nanocoulombs      | 3         | 1
  doubt             | 4         | 1
  capacity_mah      | 5         | 1
  fitful_trickle    | 5         | 1_000_001
  above_coldest     | 6         | 1
  surplus           | 6         | 1_251
  ageing_ms         | 7         | 1
  stop_whole_mah    | 7         | 103_680_000_001

  settling          | 8         | 1
  parked_ms         | 8         | 14_400_001
  window_ms         | 9         | 1
  is_guess_due      | 9         | 600_000
  stop_remainder    | 9         | 1_200_000
  millivolt_ms      | 10        | 1
  trickle_stage     | 10        | 72_000_000_000
  lacks_temperature | 10        | 216_000_000_000

  fullest_level     | 11        | 1
  fullest_moved     | 12        | 1
  fullest_age_ms    | 13        | 1
  emptiest_level    | 14        | 1
  emptiest_moved    | 15        | 1
  emptiest_age_ms   | 16        | 1

  short_rate        | 17        | 1
  long_rate         | 18        | 1
  leg_used          | 19        | 1
  leg_mm            | 20        | 1
  steady_trickle    | 20        | 100_000
}

// A copy's words, while its fields are being put in or read.
pub type Fields { words: Words }

pub inline fn Fields.new() -> Fields { Fields { words: [0; word_count] } }

pub inline fn Fields.put(edit self, field: Field, value: Int) {
  @words[field.word] += value * field.unit
}

// A shared word is unsigned, so a damaged one that's negative gives a field that's far too large.
pub inline fn Fields.get(self, field: Field) -> Int {
  var word = u64.wrap(@words[field.word])
  if Field.all.get(Int(field) + 1) is some(above) and above.word == field.word {
    word %= u64(above.unit)
  }

  Int.wrap(word / u64(field.unit))
}

// The temperature's word is saved as if that field counted from 0 °C, and not from the coldest.
pub inline fn Fields.to_words(self) -> Words {
  var words = @words
  words[Field.above_coldest.word] += min_decicelsius
  words
}

pub inline fn Fields.from_words(take words: Words) -> Fields? {
  word = Field.above_coldest.word
  words[word] = try words[word].checked_sub(min_decicelsius)
  Fields { words }
}
