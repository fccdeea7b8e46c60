// Why the writes carry the whole of the settings.

part of settings

// What came before a CLEAR doesn't matter.
pub proof fn clear_forgets(earlier: [Write], writes: [Write], offset: Int) {
  require writes.first() == (Write { offset: 0x000, value: 1 })
  claim held(earlier + writes, offset) == held(writes, offset)

  if writes.size > 1 { clear_forgets(earlier, writes[..writes.size - 1], offset) }
}
