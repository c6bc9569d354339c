// What is kept about a player.
import server/store
import ./invitations { CodeHash }

// Everyone sees names, so one can't pass for another or for part of a sentence.
pub type Name = Text where is_name(it)

// Whether other players can hand this one a bell.
pub type Bench = open | shut

// The hash is private, so that a reply can't print it. package.stet lets only the gate ask for it.
pub type Player {
  password_hash: Text,
  pub readonly code: CodeHash? = none,  // what they joined with, if the yard was by invitation
  pub bench: Bench = :open,
}

pub Player is store.Row

pub fn Player.new(password_hash: Text, code: CodeHash? = none) -> Player {
  Player { password_hash, code }
}

pub fn Player.hash_to_check(self) -> Text { @password_hash }

// Whether the two differ in nothing but the bench.
pub fn Player.has_account_of(self, other: Player) -> Bool {
  self == Player { ..other, bench: @bench }
}

fn is_name(text: Str) -> Bool {
  2 <= text.size <= 16 and text.bytes.all(byte => byte is 'a'..='z' | '0'..='9')
}

pub fn parse_name(word: Str) -> Name? { Name.of(word.lower_ascii()) }

expect parse_name("Ann") == "ann"
expect parse_name(each("", "a", "ann:", "änn", "seventeenletterss")) is none
