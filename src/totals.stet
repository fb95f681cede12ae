// A sweep's sums over trials, for each lane of some panels.
import ./lanewise { PolicyLane }
import ./layout { panel_size }
import ./model { Measure }
import ./outcome { Rate, Summary }
import ./panel { Panel }
import ./policy { Policy }

// `wishes` and `outings` are by kind.
pub type Totals<N> { wishes: List<Int>, panels: List<PanelTotals<N>> }

type PanelTotals<N> {
  outings: List<[N; panel_size]>,
  requests: [N; panel_size],
  supply: [N; panel_size],
}

pub spec fn Totals.has_shape<N>(self, kinds: Int, panels: Int) -> Bool {
  @wishes.size == kinds
    and @panels.size == panels
    and every counts in @panels { counts.outings.size == kinds }
}

pub spec fn Totals.get<N: Addable>(self, index: Int, measure: Measure, lane: PolicyLane) -> N {
  counts = @panels.get(index) else return 0
  match measure {
    :outings(kind) => if kind < counts.outings.size {
      counts.outings[kind][lane.position()]
    } else {
      0
    }
    :requests => counts.requests[lane.position()]
    :supply => counts.supply[lane.position()]
  }
}

pub fn Totals.new<N: Addable>(kinds: Size, panels: Size) -> Totals<N> {
  claim result.has_shape(kinds, panels)
  claim every index in 0..panels {
    every measure: Measure {
      every lane: PolicyLane { result.get(index, measure, lane) == 0 }
    }
  }

  zeros: [N; panel_size] = [0; panel_size]
  empty = PanelTotals { outings: List.filled(kinds, zeros), requests: zeros, supply: zeros }
  Totals { wishes: List.filled(kinds, 0), panels: List.filled(panels, empty) }
}

pub fn Totals.add<N: Addable>(edit self, other: Totals<N>) {
  proved require @has_shape(@wishes.size, @panels.size), other.has_shape(@wishes.size, @panels.size)
  claim @has_shape(old @wishes.size, old @panels.size)
  claim every index in 0..@panels.size {
    every measure: Measure {
      every lane: PolicyLane {
        @get(index, measure, lane)
          == (old self).get(index, measure, lane) + other.get(index, measure, lane)
      }
    }
  }

  add_all(edit @wishes, other.wishes)
  for index, added in other.panels {
    @panels[index].add(added.outings, added.requests, added.supply)
  }
}

pub fn add_trial(edit sums: Totals<u32>, panels: [Panel], wishes: [Int]) {
  proved require sums.has_shape(sums.wishes.size, panels.size),
    every played in panels { played.outings.size == sums.wishes.size }
  claim sums.has_shape(old sums.wishes.size, panels.size)
  claim every index, played in panels {
    every measure: Measure {
      every lane: PolicyLane {
        sums.get(index, measure, lane)
          == (old sums).get(index, measure, lane) + played.get(measure, lane)
      }
    }
  }

  add_all(edit sums.wishes, wishes)
  for index, played in panels {
    sums.panels[index].add(played.outings, played.requests, played.supply)
  }
}

fn PanelTotals.add<N: Addable>(edit self, outings: [[N; panel_size]], requests: [N], supply: [N]) {
  claim @outings.size == old @outings.size,
    every kind, sums in @outings {
      kind < outings.size and is_sum(sums, (old @outings)[kind], outings[kind])
    }

  claim is_sum(@requests, old @requests, requests), is_sum(@supply, old @supply, supply)

  for kind, edit sums in @outings { add_all(edit sums, outings[kind]) }
  add_all(edit @requests, requests)
  add_all(edit @supply, supply)
}

spec fn is_sum<N: Addable>(sums: [N], first: [N], second: [N]) -> Bool {
  sums.size == first.size <= second.size
    and every index, sum in sums { sum == first[index] + second[index] }
}

fn add_all<N: Addable>(edit sums: [N], others: [N]) {
  claim is_sum(sums, old sums, others)

  for index, edit sum in sums { sum += others[index] }
}

pub fn widened(narrow: Totals<u32>) -> Totals<Int> {
  claim if narrow.has_shape(narrow.wishes.size, narrow.panels.size) {
    result.has_shape(narrow.wishes.size, narrow.panels.size)
  }

  claim every index in 0..narrow.panels.size {
    every measure: Measure {
      every lane: PolicyLane {
        result.get(index, measure, lane) == narrow.get(index, measure, lane)
      }
    }
  }

  panels = narrow.panels.map(counts => PanelTotals {
    outings: counts.outings.map(of_kind => as_ints(of_kind)),
    requests: as_ints(counts.requests),
    supply: as_ints(counts.supply),
  })

  Totals { wishes: narrow.wishes, panels }
}

fn as_ints(counts: panel.Counts) -> [Int; panel_size] {
  claim every k, count in counts { result[k] == count }

  var wide = [0; panel_size]
  for k, count in counts { wide[k] = count }
  wide
}

// Reads this policy's totals from position k of a panel.
pub fn summary(sums: Totals<Int>, policy: Policy, index: Size, k: Size) -> Summary {
  spec lane = layout.lane_of(k)
  claim result.policy == policy, result.kinds.size == sums.wishes.size
  claim every kind, rate in result.kinds { rate.outings == sums.get(index, :outings(kind), lane) }
  claim result.requests == sums.get(index, :requests, lane),
    result.final_supply == sums.get(index, :supply, lane)

  counts = sums.panels[index]
  Summary {
    policy,
    kinds: List.filled_by(sums.wishes.size, kind => Rate {
      outings: counts.outings[kind][k],
      wishes: sums.wishes[kind],
    }),
    requests: counts.requests[k],
    final_supply: counts.supply[k],
  }
}
