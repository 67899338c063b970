// The marks and the used sections as a graph. Marks and sections are named by their positions in
// the survey.
import ./condition { Verdict }
import ./survey { FineMeters, Height, Length, Survey }

// A used section.
pub data Link { section: Size, from: Size, to: Size, difference: Height, length: Length }

// Returns the end that isn't `mark`.
pub fn Link.other_end(self, mark: Size) -> Size {
  if mark == @from { @to } else { @from }
}

pub spec fn Link.touches(self, mark: Int) -> Bool { @from == mark or @to == mark }

// Whether its marks' levels differ by just what was observed.
pub spec fn Link.is_uncorrected(self, levels: [FineMeters]) -> Bool {
  @from < levels.size
    and @to < levels.size
    and levels[@to].units - levels[@from].units == 10 * @difference.units
}

pub type Network {
  pub readonly fixed_heights: List<Height?>,
  pub readonly links: List<Link>,
  // For each mark, the positions of the links that start or end there.
  pub readonly links_at: List<List<Size>>,
}
  claim every link in @links {
    link.from < @fixed_heights.size and link.to < @fixed_heights.size and link.from != link.to
  }
  claim @links_at.size == @fixed_heights.size and lists_links(@links_at, @links)

// Whether each mark's list has just the links that touch it, once each.
spec fn lists_links(links_at: [List<Size>], links: [Link]) -> Bool {
  every mark in 0..links_at.size {
    (every index in links_at[mark] { index < links.size and links[index].touches(mark) })
      and (every later, index in links_at[mark] {
        every earlier in 0..later { links_at[mark][earlier] < index }
      })
      and every index in 0..links.size {
        if links[index].touches(mark) { links_at[mark].has(index) }
      }
  }
}

pub fn Network.of(survey: Survey, verdicts: [Verdict]) -> Network {
  claim result.has_marks_of(survey)
  claim result.has_used_sections(survey, verdicts)

  links = used_links(survey, verdicts)
  fixed_heights = survey.marks.by_id.values.map(mark => mark.fixed_height)
  links_at = links_by_mark(links, fixed_heights.size)
  Network { fixed_heights, links, links_at }
}

pub spec fn Network.has_marks_of(self, survey: Survey) -> Bool {
  marks = survey.marks.by_id.values
  @fixed_heights.size == marks.size
    and every mark in 0..marks.size { @fixed_heights[mark] == marks[mark].fixed_height }
}

pub spec fn Network.has_used_sections(self, survey: Survey, verdicts: [Verdict]) -> Bool {
  are_used_sections(@links, survey, verdicts)
}

// Whether there's one link for each used section, and none for any other.
spec fn are_used_sections(links: [Link], survey: Survey, verdicts: [Verdict]) -> Bool {
  (every link in links { link.section < verdicts.size and link.is_copied_from(survey) })
    and every section in 0..verdicts.size {
      links.count(link => link.section == section) == Int(verdicts[section] is :used)
    }
}

spec fn Link.is_copied_from(self, survey: Survey) -> Bool {
  sections = survey.sections.by_id.values
  @section < sections.size
    and survey.joins(@section, @from, @to)
    and @difference == sections[@section].difference
    and @length == sections[@section].length
}

fn used_links(survey: Survey, verdicts: [Verdict]) -> List<Link> {
  claim are_used_sections(result, survey, verdicts)
  claim every link in result {
    link.from < survey.marks.by_id.size()
      and link.to < survey.marks.by_id.size()
      and link.from != link.to
  }

  var links = List<Link>()
  for section, verdict in verdicts {
    if verdict is not :used { continue }
    (from, to) = survey.ends_of(section)
    observed = survey.sections.by_id.values[section]
    links.push(Link { section, from, to, difference: observed.difference, length: observed.length })
  }

  links
}

fn links_by_mark(links: [Link], mark_count: Size) -> List<List<Size>> {
  proved require every link in links { link.from != link.to }
  claim result.size == mark_count and lists_links(result, links)

  var links_at = List.filled(mark_count, List<Size>())
  for index, link in links {
    links_at[link.from].push(index)
    links_at[link.to].push(index)
  }

  links_at
}

pub fn Network.mark_count(self) -> Size { @fixed_heights.size }

pub fn Network.is_benchmark(self, mark: Size) -> Bool { @fixed_heights[mark] is not none }

// Whether each link's difference plus its residual is the difference of its marks' levels.
pub spec fn Network.has_residuals(self, levels: [FineMeters], residuals: [FineMeters]) -> Bool {
  levels.size == @fixed_heights.size
    and residuals.size == @links.size
    and every index, link in @links {
      10 * link.difference.units + residuals[index].units
        == levels[link.to].units - levels[link.from].units
    }
}

pub spec fn Network.are_neighbors(self, mark: Size, other: Size) -> Bool {
  any link in @links { link.touches(mark) and link.other_end(mark) == other }
}

pub spec data Hops { count: Int }

// Whether some path of links leads from one mark to the other. A mark is connected to itself.
pub spec fn Network.connects(self, start: Int, end: Int) -> Bool {
  any hops: Hops { @connects_within(start, end, hops.count) }
}

pub spec fn Network.connects_within(self, start: Int, end: Int, hops: Int) -> Bool {
  decreases hops

  if start == end { return true }
  if hops <= 0 { return false }
  any link in @links {
    (link.to == end and @connects_within(start, link.from, hops - 1))
      or (link.from == end and @connects_within(start, link.to, hops - 1))
  }
}

pub spec fn Network.reaches_benchmark(self, mark: Int) -> Bool {
  any other in 0..@fixed_heights.size {
    @fixed_heights[other] is not none and @connects(other, mark)
  }
}

// Whether some path leads from the mark to one that has a height in `held`, without taking the link
// at the position `left_out`.
pub spec fn Network.reaches_without(self, held: [Height?], mark: Int, left_out: Int) -> Bool {
  any hops: Hops { @reaches_within(held, mark, left_out, hops.count) }
}

pub spec fn Network.reaches_within(
  self,
  held: [Height?],
  mark: Int,
  left_out: Int,
  hops: Int,
) -> Bool {
  decreases hops

  if 0 <= mark < held.size and held[mark] is not none { return true }
  if hops <= 0 { return false }
  any index, link in @links {
    index != left_out
      and ((link.to == mark and @reaches_within(held, link.from, left_out, hops - 1))
        or (link.from == mark and @reaches_within(held, link.to, left_out, hops - 1)))
  }
}

// Whether leaving out some one link would leave the mark with no path to a held one.
pub spec fn Network.rests_on_one_link(self, held: [Height?], mark: Int) -> Bool {
  any left_out in 0..@links.size { not @reaches_without(held, mark, left_out) }
}

// Whether leaving out this link would leave some mark with no path to a held one. Nothing checks
// such a link. The code always calls it a bridge, and the report shows it as `unchecked`.
pub spec fn Network.is_bridge(self, held: [Height?], left_out: Int) -> Bool {
  any mark in 0..held.size { not @reaches_without(held, mark, left_out) }
}

proof fn path_is_found(network: Network, start: Int, end: Int, hops: Hops) {
  require network.connects_within(start, end, hops.count)
  claim network.connects(start, end)
}

pub proof fn link_extends_path(network: Network, start: Int, mark: Size, index: Size) {
  require index < network.links.size, network.links[index].touches(mark)
  require network.connects(start, mark)
  claim network.connects(start, network.links[index].other_end(mark))

  end = network.links[index].other_end(mark)
  prove every hops: Hops {
    if network.connects_within(start, mark, hops.count) { network.connects(start, end) }
  } by {
    path_is_found(network, start, end, Hops { count: max(hops.count, 0) + 1 })
  }
}
