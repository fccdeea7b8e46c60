// Why settings that pass the check fire with the request, however long the night is.

part of faithful

spec fn fits(request: Request, entries: [Progress]) -> Bool {
  entries.size <= state_count and every entry in entries { entry.step < request.steps.size }
}

spec fn all_states_agree(request: Request, settings: Settings, entries: [Progress]) -> Bool {
  fits(request, entries)
    and entries.size > 0
    and entries[0] == (Progress {})
    and every id in 0..entries.size { state_agrees(request, settings, entries, id) }
}

spec fn acts_alike(
  request: Request,
  settings: Settings,
  entries: [Progress],
  access: Access,
) -> Bool {
  fits(request, entries)
    and settings.passes(access) == request.passes(access)
    and every id, entry in entries {
      settings.action(id, access) == request.action(entry.step, access)
    }
}

spec fn acts_alike_at(
  request: Request,
  settings: Settings,
  entries: [Progress],
  address: u32,
  values: [u32],
) -> Bool {
  every value in values {
    every kind: Kind {
      acts_alike(request, settings, entries, Access { kind, address, value })
    }
  }
}

proof fn samples_are_enough(
  request: Request,
  settings: Settings,
  entries: [Progress],
  checks: [Check],
  coverage: Coverage,
  access: Access,
) {
  require has_checks_of(checks, request, settings), coverage.covers(checks)
  require tell_filter(settings.comparators(), request)
  require every address in coverage.addresses {
    acts_alike_at(request, settings, entries, address, coverage.values)
  }

  claim acts_alike(request, settings, entries, access)

  sample = coverage.sample_for(access, checks)
  alike_act_alike(request, settings, checks, access, sample)
  prove acts_alike(request, settings, entries, sample)
  prove give_same_outputs(settings.comparators(), access, sample)
}

// The unit is in a state that's in use, and hasn't yet had that state's last hit.
spec fn is_reachable(settings: Settings, entries: [Progress], progress: UnitProgress) -> Bool {
  progress.state < entries.size and progress.hits < settings.hits_needed(progress.state)
}

// The request is as far on as it was when the state was entered, plus the hits since.
proof fn stay_in_step(
  request: Request,
  settings: Settings,
  entries: [Progress],
  progress: UnitProgress,
  activity: [Access],
  index: Int,
) {
  require all_states_agree(request, settings, entries), is_reachable(settings, entries, progress)
  require every access: Access { acts_alike(request, settings, entries, access) }
  require entries[progress.state].hits + progress.hits < 1 << 32
  decreases activity.size - index
  claim settings.fires_from(progress, activity, index) == request.ends_from(
    Progress {
      step: entries[progress.state].step,
      hits: entries[progress.state].hits + progress.hits,
    },
    activity,
    index,
  )

  if 0 <= index < activity.size {
    action = settings.action(progress.state, activity[index])
    if settings.next_progress(progress, action) is some(next) {
      stay_in_step(request, settings, entries, next, activity, index + 1)
    }
  }
}
