// The codes that let people join a yard that's by invitation.
import io
import sha256
import unicode

// Only a code's hash is kept, in memory or on disk, so nothing can show the code later.
pub type CodeHash = [u8; 32]

pub fn hash_code(code: Str) -> CodeHash { sha256.sha256(code) }

// The codes in the file, whether or not they've been used.
pub type Invitations { listed: Set<CodeHash> }

pub fn Invitations.lists(self, code: CodeHash) -> Bool { @listed.has(code) }

// The line's text is left out, since it may be nearly a code.
pub type BadLine { number: Int }

pub BadLine is Shown {
  fn text(self) -> LogLine {
    "line {@number} of the invitations isn't a code of 8 to 64 ASCII letters or digits"
  }
}

pub fn Invitations.read(file: Path) -> Invitations { parse(io.read(file)) }

fn parse(contents: [u8]) -> Invitations {
  var listed = Set<CodeHash>(), number = 0
  for line in contents.split('\n') {
    number += 1
    code = unicode.trim(line.utf8() else fail BadLine { number })
    if code.is_empty() { continue }
    if not is_code(code) { fail BadLine { number } }
    _ = listed.add(hash_code(code))
  }

  Invitations { listed }
}

fn is_code(text: Str) -> Bool {
  8 <= text.size <= 64 and text.bytes.all(byte => byte.is_letter() or byte.is_digit())
}
