// The lemmas that show that a written note reads back.
part of note

proof fn range_is_read(low: Int, high: Int, step: Int) {
  require 10 <= low <= high <= 70 and 0 < step <= 60
  claim read_part("{low}-{high}") == :range(low, high, 1)
  claim read_part("{low}-{high}/{step}") == :range(low, high, step)
  claim is_word("{low}-{high}") and is_word("{low}-{high}/{step}")
}

spec fn is_word(text: Str) -> Bool {
  not text.is_empty() and not text.has(' ') and not text.has(',')
}

proof fn words_stay_whole(pieces: [Str]) {
  require every piece in pieces { is_word(piece) }
  claim words_among(pieces) == pieces

  if pieces.size > 0 {
    parts_one(pieces[pieces.size - 1], ',')
    words_stay_whole(pieces[..pieces.size - 1])
  }
}

proof fn list_reads_back(temperatures: [Int]) {
  require temperatures.size > 0 and every n in temperatures { 10 <= n <= 70 }
  claim read_note(one_by_one(temperatures)) is some(back)
    and every n: Int { back.has(n) == temperatures.has(n) }

  // Each number is a word that reads as itself, and the note splits into just those words.
  prove every n in temperatures { read_part("{n}") == :range(n, n, 1) and is_word("{n}") }

  pieces = one_by_one(temperatures).split(' ').list()
  prove pieces.size == temperatures.size and every at, n in temperatures { pieces[at] == "{n}" }
  words_stay_whole(pieces)
  words = words_among(pieces)
  parts = read_parts(words) else []
  prove parts.size == words.size
  prove every at, n in temperatures { parts[at] == :range(n, n, 1) }
  prove every n: Int { is_listed(parts, n) == temperatures.has(n) }
  prove is_listed(parts, temperatures[0])
}

proof fn word_reads_back(word: Str, low: Int, high: Int, step: Int) {
  require 10 <= low <= high <= 70 and step > 0
  require is_word(word) and read_part(word) == :range(low, high, step)
  claim read_note(word) is some(back)
    and every n: Int { back.has(n) == (low <= n <= high and (n - low) % step == 0) }

  parts_one(word, ' ')
  pieces = word.split(' ').list()
  words_stay_whole(pieces)
  parts = read_parts(words_among(pieces)) else []
  prove is_listed(parts, low)
}
