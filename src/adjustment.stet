// Works out everything that the report shows.
import ./balance { is_balanced }
import ./bridges { Bridges }
import ./condition { Condition, Verdict }
import ./least_squares
import ./loops { Loop, are_independent, find_loops, levels_close_loops }
import ./network { Link, Network }
import ./parts { Parts, roots_tell_paths }
import ./survey { FineMeters, Height, Survey, fine }

pub type Adjustment {
  pub readonly verdicts: List<Verdict>,  // one for each section
  pub readonly network: Network,
  pub readonly parts: Parts,
  // For each mark, the height that it was held at, if it's a benchmark or a cut-off group's root.
  pub readonly held: List<Height?>,
  pub readonly bridges: Bridges,
  pub readonly heights: List<FineMeters?>,  // one for each mark, which is none if it's cut off
  pub readonly cut_off_groups: Map<Size, List<Size>>,  // each group's marks, by the first of them
  // For each link, its adjusted difference minus the observed one.
  pub readonly residuals: List<FineMeters>,
  pub readonly loops: List<Loop>,
}
  // The parts are the network's connected parts. The held marks are the benchmarks, and one mark of
  // each part that has none.
  claim @parts.divides(@network) and @parts.holds_roots(@network, @held)
  claim @bridges.are_those_of(@network, @held)

pub fn adjust(survey: Survey, condition: Condition) -> Adjustment {
  // A section is used exactly when the condition is true for it, and undecided when it can't tell.
  claim result.verdicts.size == survey.sections.by_id.size()
  claim every index, section in survey.sections.by_id.values {
    (result.verdicts[index] is :used) == (condition.truth(section.tags) == true)
      and (result.verdicts[index] is :undecided) == (condition.truth(section.tags) is none)
  }

  claim result.network.has_marks_of(survey)
  claim result.network.has_used_sections(survey, result.verdicts)

  // A mark has a height exactly when the used sections connect it to a benchmark.
  claim result.heights.size == survey.marks.by_id.size()
  claim every mark, height in result.heights {
    (height is not none) == result.network.reaches_benchmark(mark)
  }

  // A mark has a height or is in a cut-off group, and never both. Nor is it in two groups.
  claim every mark, height in result.heights {
    (height is none) == any _, group in result.cut_off_groups { group.count_of(mark) > 0 }
  }

  claim every first, group in result.cut_off_groups {
    every other_first, other in result.cut_off_groups {
      every mark in group {
        if other.has(mark) { first == other_first }
      }
    }
  }

  // A cut-off group is a whole connected part, with each of its marks once.
  claim every first, group in result.cut_off_groups {
    group.has(first)
      and (every mark in group { mark < result.heights.size })
      and every mark in 0..result.heights.size {
        group.count_of(mark) == Int(result.network.connects(first, mark))
      }
  }

  // A benchmark never moves.
  claim every index, mark in survey.marks.by_id.values {
    if mark.fixed_height is some(fixed) {
      result.heights[index] is some(height) and height.units == 10 * fixed.units
    }
  }

  // An observed difference plus its residual is the difference of the reported heights.
  claim result.residuals.size == result.network.links.size
  claim every index, link in result.network.links {
    if result.heights[link.from] is some(start) {
      result.heights[link.to] is some(end)
        and 10 * link.difference.units + result.residuals[index].units == end.units - start.units
    }
  }

  // A bridge is never corrected, in a cut-off group too.
  claim every index, residual in result.residuals {
    if result.network.is_bridge(result.held, index) { residual == 0 }
  }

  // The residuals meet the conditions for least squares. This is checked on every call.
  claim is_balanced(result.network, result.residuals)

  // A loop follows used sections back to its start, and adds up their signed differences.
  claim every circuit in result.loops { circuit.is_loop_of(result.network) }

  // No loop repeats a section or a mark, and none is a combination of the others.
  claim every circuit in result.loops { circuit.is_simple(result.network) }
  claim are_independent(result.loops)

  // No loop is missing: a network has this many independent loops, and can't have more.
  claim result.loops.size == result.network.links.size - result.heights.size + result.parts.count()

  // The residuals close each loop exactly, in a cut-off group too, and even one that isn't
  // reported.
  claim every circuit: Loop {
    if circuit.is_loop_of(result.network) { circuit.is_closed_by(result.residuals) }
  }

  verdicts = survey.sections.by_id.values.map(section => condition.judge(section.tags))
  network = Network.of(survey, verdicts)
  parts = Parts.of(network)
  proof roots_tell_paths(parts, network)
  held = parts.held_heights(network)
  bridges = Bridges.of(network, held)

  // A level is a mark's height, or in a cut-off group, how far it is above the group's root. That's
  // enough for the group's residuals, which don't depend on the mark that's held.
  levels = least_squares.solve(held, network.links, bridges.crossings)
  heights = List<FineMeters?>.filled_by(levels.size, mark => {
    if network.is_benchmark(parts.roots[mark]) { levels[mark] } else { none }
  })

  cut_off_groups = parts.cut_off_groups(network)
  residuals = network.links.map(link => levels[link.to] - levels[link.from] - fine(link.difference))
  if not is_balanced(network, residuals) { panic("the solver's answer isn't least squares") }
  proof levels_close_loops(network, levels, residuals)
  loops = find_loops(network, parts, bridges)
  Adjustment { verdicts, network, parts, held, bridges, heights, cut_off_groups, residuals, loops }
}
