// Lets a test spell out bus activity, with one letter for each write.

import ./bus { Access }
import ./pattern { Pattern }
import ./request { Step }

pub fn activity(letters: Str) -> List<Access> {
  letters.bytes.map(letter => Access { kind: :write, address: letter, value: 0 })
}

pub fn letter(address: u8) -> Pattern { Pattern.writes().at(address) }

pub fn on(address: u8) -> Step { Step.on(letter(address)) }
