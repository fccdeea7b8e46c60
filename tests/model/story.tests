// A model that's written from the README's words, which the other files here compare the package
// with. It has its own description of a request, and calls nothing of the package's.

import tracetrigger { Access, Pattern, Positions, Request, Step }

pub type Kinds = reads | writes | reads_and_writes | fetches | accesses

pub type Clause =
  | at(u32)
  | in_range(u32, u32)
  | outside_range(u32, u32)
  | with_value(u32)
  | without_value(u32)
  | with_value_in(u32, u32)
  | with_value_outside(u32, u32)
  | with_bits(u32, u32)
  | without_bits(u32, u32)

pub data Event { kinds: Kinds, clauses: List<Clause> }
pub data Wait { hits: List<Event>, times: u32, recounts: List<Event>, resets: List<Event> }
pub data Story { waits: List<Wait>, resets: List<Event> }

fn Event.happens(self, access: Access) -> Bool {
  Access { kind, address, value } = access
  is_of_kind = match @kinds {
    :reads => kind is :read
    :writes => kind is :write
    :reads_and_writes => kind is not :fetch
    :fetches => kind is :fetch
    :accesses => true
  }

  is_of_kind and @clauses.all(clause => match clause {
    :at(wanted) => address == wanted
    :in_range(low, high) => low <= address <= high
    :outside_range(low, high) => address < low or address > high
    :with_value(wanted) => value == wanted
    :without_value(unwanted) => value != unwanted
    :with_value_in(low, high) => low <= value <= high
    :with_value_outside(low, high) => value < low or value > high
    :with_bits(bits, mask) => ((value ^ bits) & mask) == 0
    :without_bits(bits, mask) => ((value ^ bits) & mask) != 0
  })
}

// Keeps no counts. It lists the hits so far by their step, and looks at that list each time.
pub fn Story.ends_at(self, activity: [Access]) -> Int? {
  var hits = List<Int>()
  for position, access in activity {
    var step = 0
    while hits.count(hit => hit == step) == @waits[step].times { step += 1 }
    wait = @waits[step]

    if (@resets + wait.resets).any(event => event.happens(access)) {
      hits.clear()
    } else if wait.recounts.any(event => event.happens(access)) {
      hits.retain(hit => hit != step)
    } else if wait.hits.any(event => event.happens(access)) {
      hits.push(step)
    }

    if hits.size == @waits.sum(each_wait => Int(each_wait.times)) { return position }
  }

  none
}

pub fn Story.counts(self, wait: Wait, access: Access) -> Bool {
  wait.hits.any(event => event.happens(access))
    and [wait.recounts, wait.resets, @resets].all(events => {
      events.all(event => not event.happens(access))
    })
}

// Finishes as many steps as it can with these accesses. Returns the activity that does so, and the
// number of the step that it stops at, if any.
pub fn Story.best_night(self, accesses: [Access]) -> (List<Access>, Int?) {
  var night = List<Access>()
  for index, wait in @waits {
    hit = accesses.first_where(access => @counts(wait, access)) else return (night, index + 1)
    night.grow_by(Int(wait.times), hit)
  }

  (night, none)
}

pub data Filter { record_only: List<Event>, leave_out: List<Event>, ends_at_trigger: Bool }

pub fn Filter.passes(self, access: Access) -> Bool {
  if @leave_out.any(event => event.happens(access)) { return false }
  @record_only.size == 0 or @record_only.any(event => event.happens(access))
}

// Keeps no buffer. It lists all that pass on each side of the trigger, and takes the nearest.
pub fn Filter.nearest(self, night: [Access], trigger: Int, kept_after: Int) -> Positions {
  positions = List.filled_by(night.size, position => position)
  earlier = positions[..trigger].filter(position => @passes(night[position]))
  later = positions[trigger + 1..].filter(position => @ends_at_trigger or @passes(night[position]))
  after = later.first_items(kept_after)
  Positions { before: earlier.last_items(255 - after.size), trigger, after }
}

// The rest isn't the model. It makes the package's calls that say the same thing.

fn Event.pattern(self) -> Pattern {
  var pattern = match @kinds {
    :reads => Pattern.reads()
    :writes => Pattern.writes()
    :reads_and_writes => Pattern.reads_and_writes()
    :fetches => Pattern.fetches()
    :accesses => Pattern.accesses()
  }

  for clause in @clauses {
    pattern = match clause {
      :at(address) => pattern.at(address)
      :in_range(low, high) => pattern.in_range(low, high)
      :outside_range(low, high) => pattern.outside_range(low, high)
      :with_value(value) => pattern.with_value(value)
      :without_value(value) => pattern.without_value(value)
      :with_value_in(low, high) => pattern.with_value_in(low, high)
      :with_value_outside(low, high) => pattern.with_value_outside(low, high)
      :with_bits(bits, mask) => pattern.with_bits(bits, mask)
      :without_bits(bits, mask) => pattern.without_bits(bits, mask)
    }
  }

  pattern
}

fn Wait.step(self) -> Step {
  var step = Step.on(@hits[0].pattern()).times(@times)
  for event in @hits[1..] { step = step.or_on(event.pattern()) }
  for event in @recounts { step = step.recount_on(event.pattern()) }
  for event in @resets { step = step.reset_on(event.pattern()) }
  step
}

pub fn Story.request(self) -> Request {
  var request = Request.new(@waits[0].step())
  for event in @resets { request = request.reset_on(event.pattern()) }
  for wait in @waits[1..] { request = request.then(wait.step()) }
  request
}

pub fn Filter.added_to(self, take request: Request) -> Request {
  for event in @leave_out { request = request.leave_out(event.pattern()) }
  if @ends_at_trigger { request = request.end_filter_at_trigger() }
  for event in @record_only { request = request.record_only(event.pattern()) }
  request
}
