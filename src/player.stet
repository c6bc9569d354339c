// What is kept about a player.

// Everyone sees names, so one can't pass for another or for part of a sentence.
pub type Name = Text where is_name(it)

pub data Player { password_hash: Text }

fn is_name(text: Str) -> Bool {
  2 <= text.size <= 16 and text.bytes.all(byte => byte is 'a'..='z' | '0'..='9')
}

pub fn parse_name(word: Str) -> Name? { Name.of(word.lower_ascii()) }

expect parse_name("Ann") == "ann"
expect parse_name(each("", "a", "ann:", "änn", "seventeenletterss")) is none
