type Look = space | nothing | something

// How a character looks to someone who reads a label, going by its Unicode category.
fn look(char: Char) -> Look {
  match unicode.category(char) {
    :space_separator | :line_separator | :paragraph_separator => :space
    :control => if char is '\t'..='\r' | '\u{85}' { :space } else { :nothing }
    else => if unicode.is_default_ignorable(char) { :nothing } else { :something }
  }
}

const two_words = Name("tax law")
const one_word = Name("taxlaw")

fn counts_as_it_looks(char: Char) -> Bool {
  seen = look(char)
  joined = [Name("tax{char}law"), Name("{char}tax{char}{char}law{char}")]
  joined.all(name => is_same(name, two_words) == (seen == :space))
    and joined.all(name => is_same(name, one_word) == (seen == :nothing))
    and is_same(Name("tax {char} law"), two_words) == (seen != :something)
    and (Name.read(" {char}") is none) == (seen != :something)
}

test "every character counts in a label as it looks: as a space, as nothing or as itself" {
  set_time_limit(120s)
  var wrong = List<Int>()
  for code in 0..=0x10FFFF {
    char = Char.of(u32(code)) else continue
    if unicode.category(char) is :unassigned | :private_use { continue }  // These have no look.
    if not counts_as_it_looks(char) { wrong.push(code) }
  }

  expect wrong == []
}
