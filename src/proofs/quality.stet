// What the claims about a tolerance mean, and why the sections can be sorted by their ratios.
part of quality

spec fn Check.size(self) -> Int { max(@misclosure, -@misclosure) }

// Whether each section that's over is listed once, with its own figures, and no other is.
spec fn lists_those_over(listed: [Excess], sections: [Check?]) -> Bool {
  (every excess in listed {
    excess.link < sections.size and sections[excess.link] == excess.check
  })
    and every link, section in sections {
      listed.count(excess => excess.link == link)
        == Int(section is some(check) and check.size() > check.allowance)
    }
}

spec fn has_larger_ratio(check: Check, other: Check) -> Bool {
  check.size() * other.allowance > other.size() * check.allowance
}

// Whether no section is more times over its allowance than one that's listed before it.
spec fn is_worst_first(listed: [Excess]) -> Bool {
  listed.sorted((a, b) => has_larger_ratio(a.check, b.check))
}

proof fn ratios_are_ordered(listed: [Excess]) {
  claim is_strict_weak_order(listed, (a, b) => has_larger_ratio(a.check, b.check))

  prove every a in listed {
    every b in listed {
      every c in listed {
        if has_larger_ratio(a.check, c.check) {
          has_larger_ratio(a.check, b.check) or has_larger_ratio(b.check, c.check)
        }
      }
    }
  } by {
    ratio_is_between(
      a.check.size(),
      a.check.allowance,
      b.check.size(),
      b.check.allowance,
      c.check.size(),
      c.check.allowance,
    )
  }
}

proof fn ratio_is_between(a: Int, x: Int, b: Int, y: Int, c: Int, z: Int) {
  require x > 0, y > 0, z > 0
  claim if a * z > c * x { a * y > b * x or b * z > c * y }
}
