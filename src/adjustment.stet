// Works out everything that the report shows.
import ./condition { Condition, Verdict }
import ./network { Network }
import ./parts { Parts }
import ./survey { Survey }

pub data Adjustment {
  verdicts: List<Verdict>,  // one for each section
  network: Network,
  cut_off_groups: Map<Size, List<Size>>,  // each group's marks, by the first of them
}

pub fn adjust(survey: Survey, condition: Condition) -> Adjustment {
  verdicts = survey.sections.by_id.values.map(section => condition.judge(section.tags))
  network = Network.of(survey, verdicts)
  parts = Parts.of(network)
  cut_off_groups = parts.cut_off_groups(network)
  Adjustment { verdicts, network, cut_off_groups }
}
