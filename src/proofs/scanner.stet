// Why the lanes and the unpacked tables give the action that the registers do.

part of scanner

proof fn looks_up_action(scanner: Scanner, state: StateId, access: Access) {
  claim scanner.tables[state][Int(access.kind)][scanner.lanes.outputs(access)]
    == scanner.settings.action(state, access)

  compares_alike(scanner, access)
}

proof fn compares_alike(scanner: Scanner, access: Access) {
  claim scanner.lanes.outputs(access) == scanner.settings.outputs(access)

  lanes = scanner.lanes
  prove every k in 0..comparator_count {
    scanner.settings.is_matched(k, access)
      == (((access.address & lanes.address_masks[k]) | (access.value & lanes.data_masks[k]))
        == lanes.values[k])
  }
}

// From the start, the unit's definition comes to the access at this index with this progress.
spec fn gets_to(
  settings: Settings,
  start: UnitProgress,
  activity: [Access],
  index: Int,
  progress: UnitProgress,
) -> Bool {
  0 <= index <= activity.size
    and settings.progress_after(start, activity[..index]) == progress
    and settings.fires_from(progress, activity, index) == settings.fires_from(start, activity, 0)
}
