// Most of the laws would hold if every request were refused, so this shows that they apply.

fn read_at(address: u32) -> Access { Access { kind: :read, address, value: 0 } }

test "each law covers a request that fits and fires" {
  request = Request.new(Step.on(Pattern.reads().at(7)).times(2)).keep_after(1)
  night = [7, 1, 7, 2, 3].map(address => read_at(u32(address)))
  capture = Capture { before: night[..2], trigger: night[2], after: night[3..4] }
  positions = Positions { before: [0, 1], trigger: 2, after: [3] }

  expect trigger_on_range(2, 3, night) == 3
  expect trigger_on_repeats(Pattern.reads().at(7), 2, night) == 2
  expect trigger_on(request, night) == 2
  expect filtered_trigger(request.leave_out(Pattern.reads().at(7)), night) == 2
  expect settings_for(request).evaluate(night) == 2
  expect reload(writes_for(request.keep_after(9)), compile(request)) == compile(request)
  expect load_cut_short(compile(request), writes_for(request).size - 1).evaluate(night) is none
  expect watch(request, night, [1, 0, 2]) == (some(2), some(capture), some(positions))
}

test "the law on the capture covers a filter that leaves gaps" {
  request = Request.new(Step.on(Pattern.reads().at(7))).leave_out(Pattern.reads().at(1))
  night = [2, 1, 7, 1, 3].map(address => read_at(u32(address)))
  expect watch(request, night, [1, 0, 2]).2 == Positions { before: [0], trigger: 2, after: [4] }
}

test "the law on re-arming covers a unit that fires, stops, and fires again" {
  request = Request.new(Step.on(Pattern.reads().at(7))).keep_after(0)
  night = [7, 7, 1, 7, 2, 7, 3].map(address => read_at(u32(address)))
  expect watch_again(request, night, [:feed(1), :rearm, :feed(2)], 4, [1, 0]).2
    == Positions { before: [0, 1, 2, 3, 4], trigger: 5, after: [] }
}

test "the law on blame covers a request that's stuck" {
  request = Request.new(Step.on(Pattern.reads().at(7)))
  expect step_to_blame(request) is none
  expect step_to_blame(request.then(Step.on(Pattern.reads().at(7).at(8)))) == 2
}
