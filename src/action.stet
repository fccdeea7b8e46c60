// What one access does to the step, or the state, that's being waited for. A case's position is
// its code in the unit's ACTION registers, and if an access could do two things, the later wins.
internal type Action = ignore | count | recount | reset
