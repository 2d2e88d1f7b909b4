// The rarer a letter is, the heavier the stone that carries it.

pub table Mineral | weight: Int {
  quartz          | 1
  slate           | 2
  garnet          | 3
}

pub table mineral_of(letter: u8) -> Mineral {
  'A' or 'E' or 'I' or 'L' or 'N' or 'O' or 'R' or 'S' or 'T' or 'U' => :quartz
  'B' or 'C' or 'D' or 'G' or 'H' or 'M' or 'P' => :slate
  else => :garnet
}

pub fn weight_of(word: Str) -> Int { word.bytes.sum(letter => mineral_of(letter).weight) }

expect "ABCDEFGHIJKLMNOPQRSTUVWXYZ".bytes.map(letter => "{mineral_of(letter).weight}").join("")
  == "12221322133121123111133333"

expect weight_of("AREA") == 4 and weight_of("SCAR") == 5 and weight_of("HEAVY") == 10
