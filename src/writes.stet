// Settings as the register writes that a debugger would make.

part of settings

// The offset is in bytes, from the start of the unit's registers.
pub data Write { offset: u32, value: u32 }

pub type BadWrite = no_register(Write) | reserved_bits(Write)

BadWrite is Shown {
  fn text(self) -> Text {
    match self {
      :no_register(write) => "there's no register at offset 0x{write.offset.hex(3)}"
      :reserved_bits(write) =>
        "0x{write.value.hex(8)} sets reserved bits at offset 0x{write.offset.hex(3)}"
    }
  }
}

// Writing 1 here sets every register to zero.
const clear_register = 0

table Bank | label: Str | start: Int      | size: Int                    | bits: u32 {
  clear    | "CLEAR"    | clear_register  | 1                            | 0x1
  after    | "AFTER"    | after_register  | 1                            | 0xff
  filter   | "FILTER"   | filter_register | 1                            | 0x1
  counter  | "COUNTER"  | counter_bank    | counter_count                | 0xffff
  state    | "STATE"    | state_bank      | state_count                  | 0x1377
  source   | "SOURCE"   | source_bank     | comparator_count             | 0x3
  mask     | "MASK"     | mask_bank       | comparator_count             | 0xffff_ffff
  value    | "VALUE"    | value_bank      | comparator_count             | 0xffff_ffff
  skip     | "SKIP"     | skip_bank       | skip_words                   | 0xffff_ffff
  action   | "ACTION"   | action_bank     | register_count - action_bank | 0xffff_ffff
}

fn bank_of(index: Int) -> Bank? {
  claim (result?.bits else 0) == listed_bits(4 * index)
  claim if result is some(bank) { 0 <= index < register_count and bank.bits != 0 }
  claim (result is some(:clear)) == (index == 0)

  Bank.all.first_where(bank => bank.start <= index < bank.start + bank.size)
}

// A unit that has had these writes holds just these settings.
pub spec fn Settings.is_held_after(self, writes: [Write]) -> Bool {
  every index in 0..register_count { @registers[index] == held(writes, 4 * index) }
}

// The first write clears the unit, so nothing is left over from the night before. STATE[0] is
// written last. Until then state 0 doesn't fire and leads only to itself, so writes that are cut
// short never fire.
pub fn Settings.writes(self) -> List<Write> {
  claim result.first() == (Write { offset: 0x000, value: 1 })
  claim every write in result { is_listed(write) }
  claim @is_held_after(result)
  claim every write in result[..result.size - 1] { write.offset != 0x020 }

  var writes: List<Write> = [Write { offset: clear_register * 4, value: 1 }]
  for index, value in @registers {
    invariant every other in 0..register_count {
      held(writes, 4 * other)
        == if other < index and other != state_bank { @registers[other] } else { 0 }
    }

    if value != 0 and index != state_bank { writes.push(Write { offset: u32(index * 4), value }) }
  }

  first_state = @registers[state_bank]
  if first_state != 0 {
    writes.push(Write { offset: state_bank * 4, value: first_state })
  }

  writes
}

// Returns what a cleared unit holds after these writes. A value with reserved bits is rejected,
// since dropping them would turn a count of 70,000 into a much smaller one.
pub fn Settings.from_writes(writes: [Write]) -> Settings fails BadWrite {
  claim succeeds == every write in writes { is_listed(write) }
  claim if succeeds { result.is_held_after(writes) }

  var settings = Settings.cleared()
  for write in writes {
    if write.offset % 4 != 0 { fail :no_register(write) }
    index = Int(write.offset / 4)
    bank = bank_of(index) else fail :no_register(write)
    if (write.value & ~bank.bits) != 0 { fail :reserved_bits(write) }

    if bank is not :clear {
      settings.registers[index] = write.value
    } else if write.value == 1 {
      settings = Settings.cleared()
    }
  }

  settings
}

// One line for each write, with its offset, its value and its register's name.
pub fn Settings.listing(self) -> Text {
  var listing = ""
  for write in @writes() {
    name = register_name(Int(write.offset / 4))
    listing.add("0x{write.offset.hex(3)}  0x{write.value.hex(8)}  {name}\n")
  }

  listing
}

fn register_name(index: Int) -> Text {
  bank = bank_of(index) else panic("only a register is ever set")
  place = index - bank.start
  if bank is :action {
    table_number = place / words_per_table
    kind = Kind.all[table_number % 3]
    return "{bank.label}[{table_number / 3}][{kind.name}][{place % words_per_table}]"
  }

  if bank is :skip {
    kind = Kind.all[place / skip_words_per_kind]
    return "{bank.label}[{kind.name}][{place % skip_words_per_kind}]"
  }

  if bank.size == 1 { bank.label } else { "{bank.label}[{place}]" }
}
