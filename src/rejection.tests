import ./model
import ./samples { Layout, Runs, Survey, is_close, leveled_again, network_of, observe }

fn rejections_of(network: Network, sigma: F64?, limit: F64, max_count: Int = 100) -> Rejections {
  divided = division.divide(network, division.one_block(network))
  fit_kept(network, divided, sigma, Policy { limit, max_count }).1
}

fn lines_of(rejections: Rejections) -> List<Size> {
  rejections.in_order.map(each => each.observation.line)
}

// Both marks are benchmarks, so with a sigma of 1 mm each standardized residual is its own miss.
fn missing_by(millimeters: [F64]) -> Network {
  network_of(2, [(0, 0.0), (1, 0.0)], millimeters.map(miss => observe(0, 1, miss / 1000.0)))
}

test "only an outlier that's beyond the limit goes, the largest first" {
  network = missing_by([3.2, 4.0, -9.0, 6.0])
  expect lines_of(rejections_of(network, 0.001, 0.0)) == [4, 5, 3]
  expect lines_of(rejections_of(network, 0.001, 5.0)) == [4, 5]
  expect lines_of(rejections_of(network, 0.001, 1e12)) == []
}

type Meters = Int where 0 <= it <= 4000

test "a residual that's exactly the limit isn't beyond it" (meters: Meters) {
  // The loop is 4 km long and misses by 10 mm, which is 5 of its standard errors.
  rise = F64(meters)
  lines = [
    observe(0, 1, rise + 0.11),
    observe(1, 2, 0.2),
    observe(2, 3, -0.3),
    observe(3, 0, -rise),
  ]
  network = network_of(4, [(0, 100.0)], lines)
  expect lines_of(rejections_of(network, 0.001, 5.0)) == []
  expect lines_of(rejections_of(network, 0.001, 4.9999999)) == [2]
}

test "within a millionth of the largest, the earliest goes" {
  expect lines_of(rejections_of(missing_by([9.999991, -10.0]), 0.001, 0.0)) == [2, 3]
  expect lines_of(rejections_of(missing_by([9.999989, -10.0]), 0.001, 0.0)) == [3, 2]

  // A tie is with the largest, and not with another that ties. It has to be beyond the limit too.
  expect lines_of(rejections_of(missing_by([9.999984, 9.999992, 10.0]), 0.001, 0.0)) == [3, 4, 2]
  expect lines_of(rejections_of(missing_by([9.999996, 10.000004]), 0.001, 10.0)) == [3]
}

test "the maximum only says there's more if another would go" {
  (max_count, count, has_more) = each((1, 1, true), (2, 2, false), (3, 2, false))
  rejections = rejections_of(missing_by([4.0, 9.0, 6.0]), 0.001, 5.0, max_count)
  expect rejections.in_order.size == count and rejections.has_more == has_more
}

test "an estimated sigma is worked out afresh, which uncovers a smaller blunder" {
  network = missing_by([1.0, -1.0, 50.0, 1.0, 9000.0, -1.0])
  expect lines_of(rejections_of(network, none, 0.0)) == [6, 4]
}

test "every observation can be rejected, if all are between benchmarks" {
  rejections = rejections_of(missing_by([5.0, 6.0]), 0.001, 0.0)
  expect lines_of(rejections) == [3, 2] and rejections.is_doubtful == [true, true]
}

type MaxCount = Int where 1 <= it <= 30

test "any network loses what the model's does, and the rest is adjusted in the same division" (
  survey: Survey,
  layout: Layout,
  max_count: MaxCount,
) {
  (network, sigma, limit) = (survey.network(), 0.7071, 4.321)
  divided = division.divide(network, layout.proposal())
  (kept, rejections) = fit_kept(network, divided, sigma, Policy { limit, max_count })
  all = model.rejected(network, sigma, limit)
  expected = all.first_items(max_count)
  expect lines_of(rejections) == expected.map(each => each.line)
  expect rejections.has_more == (all.size > max_count)
  for at, each in rejections.in_order {
    expect each.reason is :outlier(value) and is_close(value, expected[at].standardized)
    expect rejections.suspects[at] == expected[at].suspects
  }

  rest = model.without(network, lines_of(rejections))
  expect kept.network == rest and kept.division.homes == divided.homes
  expect model.walked(rest).size == network.marks.size
  distrusted = expected.flat_map(each => each.suspects + [each.line])
  for mark, height in model.undivided(rest).heights {
    expect is_close(kept.adjustment.heights[mark].value, height)
    expect rejections.is_doubtful[mark] == model.is_doubtful(network, distrusted, mark)
  }
}

// A blunder in one run, or in all of its section's, as when a mark is disturbed between sections.
data Blunder { pick: u8, is_in_every_run: Bool }

// The true heights are all 0. The blunders are of 1, 2 and 4 m, so that they can't cancel in a
// loop, and none is in a spur, where there may be nothing to show it.
fn with_blunders(take network: Network, blunders: [Blunder]) -> Network {
  for edit mark in network.marks { mark.fixed_height = mark.fixed_height.map(_ => 0.0) }
  for edit each in network.observations { each.difference = 0.0 }
  for at, blunder in blunders.first_items(3) {
    picked = network.observations[Int(blunder.pick) % network.observations.size]
    section = model.section(network, picked)
    if model.is_only_route(network, section) { continue }
    size = F64(1 << at)
    for edit each in network.observations {
      if each.line == picked.line or (blunder.is_in_every_run and section.has(each.line)) {
        each.difference += if each.from == picked.from { size } else { -size }
      }
    }
  }

  network
}

test "a height that a blunder leaves wrong is doubtful, however often each line was leveled" (
  survey: Survey,
  runs: List<Runs>,
  blunders: List<Blunder>,
  layout: Layout,
) {
  network = with_blunders(leveled_again(survey.network(), runs), blunders)
  divided = division.divide(network, layout.proposal())
  policy = Policy { limit: 4.0, max_count: network.observations.size }
  (kept, rejections) = fit_kept(network, divided, 0.001, policy)
  for mark, height in kept.adjustment.heights {
    expect is_close(height.value, 0.0) or rejections.is_doubtful[mark]
  }
}

// Each pick is one of the lines that haven't been picked yet.
fn picked_lines(network: Network, picks: [u8]) -> List<Size> {
  var left = network.observations.map(each => each.line)
  picks.first_items(min(left.size, 6)).map(pick => left.remove(Int(pick) % left.size))
}

test "listed lines go first as the model's do, unless one would cut marks off" (
  survey: Survey,
  runs: List<Runs>,
  picks: List<u8>,
  layout: Layout,
  max_count: MaxCount,
) {
  network = each(survey.network(), leveled_again(survey.network(), runs))
  (listed, sigma, limit) = (picked_lines(network, picks), 0.7071, each(none, some(4.321)))
  divided = division.divide(network, layout.proposal())
  policy = Policy { listed, limit, max_count }
  var rest = copy network, suspects = List<List<Size>>()
  for line in listed {
    suspects.push(model.suspects(rest, line))
    rest = model.without(rest, [line])
    walked = model.walked(rest)
    cut_off = List.filled_by(network.marks.size, mark => mark).filter(mark => not walked.has(mark))
    if not cut_off.is_empty() {
      _ = fit_kept(network, divided, sigma, policy) catch refusal {
        expect refusal == CutsOff { line, marks: cut_off.map(mark => "M{mark}") }
        return
      }

      panic("a line that cuts marks off is refused")
    }
  }

  outliers = if limit is some(beyond) { model.rejected(rest, sigma, beyond) } else { [] }
  found = outliers.first_items(max_count)
  lines = listed + found.map(each => each.line)
  suspects.append(found.map(each => each.suspects))
  (kept, rejections) = fit_kept(network, divided, sigma, policy)
  expect lines_of(rejections) == lines and rejections.has_more == (outliers.size > max_count)
  for at, each in rejections.in_order {
    expect (each.reason is :listed) == (at < listed.size)
      and rejections.suspects[at] == suspects[at]
  }

  expect kept.network == model.without(network, lines) and kept.division.homes == divided.homes
  distrusted = lines + suspects.join([])
  for mark, height in model.undivided(kept.network).heights {
    expect is_close(kept.adjustment.heights[mark].value, height)
    expect rejections.is_doubtful[mark] == model.is_doubtful(network, distrusted, mark)
  }
}

test "what a listed line says changes no height, and nothing else that's rejected" (
  survey: Survey,
  picks: List<u8>,
  layout: Layout,
) {
  // Only forward runs are listed, so that none is an only route.
  listed = picked_lines(survey.network(), picks)
  network = leveled_again(survey.network(), [])
  var misread = copy network
  for edit each in misread.observations {
    if listed.has(each.line) {
      each = Observation { ..each, difference: 1e12, weight: 1e12 }
    }
  }

  divided = division.divide(network, layout.proposal())
  policy = Policy { listed, limit: 2.0, max_count: 3 }
  (kept, rejections) = fit_kept(network, divided, none, policy)
  (misread_kept, misread_rejections) = fit_kept(misread, divided, none, policy)
  expect lines_of(misread_rejections) == lines_of(rejections)
  for mark, height in kept.adjustment.heights {
    expect is_close(misread_kept.adjustment.heights[mark].value, height.value)
  }
}
