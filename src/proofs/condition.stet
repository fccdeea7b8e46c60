// Why trying a bit both ways misses no access.

part of condition

proof fn one_choice_is_right(condition: Condition, clear: Choice, set: Choice) {
  require not clear.is_set, set == (Choice { ..clear, is_set: true })
  require every access: Access { not condition.holds(clear.made(access)) }
  require every access: Access { not condition.holds(set.made(access)) }
  claim condition.is_impossible()

  prove every access: Access { not condition.holds(access) } by {
    prove clear.made(access) == access or set.made(access) == access
  }
}

proof fn bit_adds(access: Access, choice: Choice, mask: u32) {
  claim (choice.made(access).on(choice.lines) & mask)
    == (access.on(choice.lines) & (mask & ~choice.bit()))
      + if choice.is_set { mask & choice.bit() } else { 0 }

  (word, bit) = (access.on(choice.lines), choice.bit())
  prove ((word | bit) & mask) == (word & (mask & ~bit)) + (mask & bit) by bits
  prove ((word & ~bit) & mask) == (word & (mask & ~bit)) by bits
}
