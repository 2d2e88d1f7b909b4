// What each date gives everyone: a first word and a gem.
import time { Date }
import ../words/vocabulary { Vocabulary }
import ./course { Course }
import ./top_words { follow_top_words }
import ./tube { Letter }

const first_date = Date { year: 2027, month: 3, day: 1 }

// The words and the gems each come round in turn. There are 17 words for each gem, so a word always
// meets the same one, with which its par hatches. Moving a word changes its date for everyone, and
// drops the games that were saved for it.
const word_list: Str = embed "../words/daily-words.txt"
const words: List<Text> = word_list.words().list().map(word => word.upper_ascii())
const gems = "ETBAMKOSFLUDWINCYRGVHP"

fn turn_of(date: Date, count: Int) -> Int {
  (Int(date.day_number()) - first_date.day_number()).floor_mod(count)
}

pub fn word_of(date: Date) -> Str { words[turn_of(date, words.size)] }
pub fn gem_of(date: Date) -> Letter { Letter(gems[turn_of(date, gems.size)]) }

pub fn daily_beginning(vocabulary: Vocabulary, date: Date) -> Course {
  Course(vocabulary, word_of(date), :pool, gem: gem_of(date))
}

pub fn par_of(vocabulary: Vocabulary, date: Date) -> Course {
  follow_top_words(daily_beginning(vocabulary, date))
}

pub proof fn gem_is_fresh(yesterday: Date, today: Date) {
  require Int(today.day_number()) == Int(yesterday.day_number()) + 1
  claim gem_of(today) != gem_of(yesterday)
  claim gem_of(today) is not 'J' | 'Q' | 'X' | 'Z'
}

// A test checks that the list has no word twice.
pub proof fn word_is_fresh(earlier: Date, later: Date) {
  require 0 < Int(later.day_number()) - earlier.day_number() <= 365
  claim turn_of(earlier, words.size) != turn_of(later, words.size)
}
