// The marks and the used sections as a graph. Marks and sections are named by their positions in
// the survey.
import ./condition { Verdict }
import ./survey { Height, Length, Survey }

// A used section.
pub data Link { section: Size, from: Size, to: Size, difference: Height, length: Length }

// Returns the end that isn't `mark`.
pub fn Link.other_end(self, mark: Size) -> Size {
  if mark == @from { @to } else { @from }
}

pub type Network {
  pub readonly fixed_heights: List<Height?>,
  pub readonly links: List<Link>,
  // For each mark, the positions of the links that start or end there.
  pub readonly links_at: List<List<Size>>,
}

pub fn Network.of(survey: Survey, verdicts: [Verdict]) -> Network {
  var links = List<Link>()
  for section, verdict in verdicts {
    if verdict is not :used { continue }
    (from, to) = survey.ends_of(section)
    observed = survey.sections.by_id.values[section]
    links.push(Link { section, from, to, difference: observed.difference, length: observed.length })
  }

  fixed_heights = survey.marks.by_id.values.map(mark => mark.fixed_height)
  links_at = links_by_mark(links, fixed_heights.size)
  Network { fixed_heights, links, links_at }
}

fn links_by_mark(links: [Link], mark_count: Size) -> List<List<Size>> {
  var links_at = List.filled(mark_count, List<Size>())
  for index, link in links {
    links_at[link.from].push(index)
    links_at[link.to].push(index)
  }

  links_at
}

pub fn Network.mark_count(self) -> Size { @fixed_heights.size }

pub fn Network.is_benchmark(self, mark: Size) -> Bool { @fixed_heights[mark] is not none }
