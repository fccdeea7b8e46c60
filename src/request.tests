import ./letters { activity, letter, on }

test "it fires on the last of the repeats" {
  request = Request(on('a').times(3))
  expect request.evaluate(activity("a.a..a.a")) == 5
  expect request.evaluate(activity("a.a..")) is none
  expect request.evaluate([]) is none
}

test "steps happen in order, and each takes its own accesses" {
  expect Request(on('a')).then(on('b')).evaluate(activity("bba.b")) == 4
  expect Request(on('a')).then(on('a').times(2)).evaluate(activity("aaaa")) == 2
}

test "any alternative is a hit, and an access that matches two is one hit" {
  step = on('a').or_on(Pattern.writes().in_range('a', 'b')).times(3)
  expect Request(step).evaluate(activity("acbca")) == 4
}

test "a request's reset forgets the steps and the hits" {
  request = Request(on('a').times(2)).reset_on(letter('r')).then(on('b').times(2))
  expect request.evaluate(activity("arabb")) is none
  expect request.evaluate(activity("aabrbbaabb")) == 9
}

test "a step's reset applies only during that step" {
  request = Request(on('a')).then(on('b').reset_on(letter('r'))).then(on('c'))
  expect request.evaluate(activity("arbc")) is none
  expect request.evaluate(activity("abrc")) == 3
}

test "a recount forgets the step's hits, and keeps the earlier steps" {
  request = Request(on('a')).then(on('b').times(3).recount_on(letter('k')))
  expect request.evaluate(activity("abbkbbkbbb")) == 9
}

test "a reset beats a recount, which beats a hit" {
  a_to_c = Step.on(Pattern.writes().in_range('a', 'c')).times(2)
  request = Request(on('s')).then(a_to_c.recount_on(letter('b')).recount_on(letter('c')))
  expect request.evaluate(activity("sabaa")) == 4
  expect request.reset_on(letter('c')).evaluate(activity("sacaa")) is none
}

test "the access that resets isn't a hit of the first step" {
  request = Request(on('a')).then(on('b').reset_on(letter('a')))
  expect request.evaluate(activity("aab")) is none
}

expect on('a').times(0) fails :zero_repeats

test "every reset and recount applies, however many are named" {
  (first, second) = (letter('r'), letter('s'))
  step = on('a').times(2)
  request = each(
    Request(step.recount_on(first).recount_on(second)),
    Request(step.reset_on(first).reset_on(second)),
    Request(step).reset_on(first).reset_on(second),
  )

  expect request.evaluate(activity("arasaa")) == 5
}

test "a count that's given last keeps the step's alternatives, recounts and resets" {
  step = on('a').or_on(letter('b')).recount_on(letter('k')).reset_on(letter('r')).times(2)
  expect Request(on('s')).then(step).evaluate(activity("sakbraasab")) == 9
}

test "the filter and the trigger can be given in either order" {
  filter_first =
    Request(on('a')).end_filter_at_trigger().leave_out(letter('x')).record_only(letter('y'))
  expect filter_first.keep_after(3).then(on('b')).reset_on(letter('r'))
    == Request(on('a'))
      .keep_after(3)
      .then(on('b'))
      .reset_on(letter('r'))
      .record_only(letter('y'))
      .leave_out(letter('x'))
      .end_filter_at_trigger()
}

test "what's kept after the trigger can be given before the other calls" {
  expect Request(on('a')).keep_after(3).then(on('b')).reset_on(letter('r'))
    == Request(on('a')).then(on('b')).reset_on(letter('r')).keep_after(3)
}
