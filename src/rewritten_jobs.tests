// Writes a drawn job's files in other ways that mean the same, and expects the same report.
import random { Rng }
import unicode
import server/scenarios
import ./draws { pick }
import ./jobs { Job, csv_text, draw_job }
import ./quality { Tolerance }
import ./runs { Files }

// Draws any character that has this Unicode property, with the same chance for each of its ranges.
fn draw_char(edit rng: Rng, property: Str) -> Char {
  ranges = unicode.property_ranges(property) else panic("{property} is a property")
  at = 2 * rng.below(ranges.size / 2)
  code = ranges[at] + rng.below(ranges[at + 1] - ranges[at] + 1)
  Char.of(u32(code)) else panic("{code} is a character")
}

const hyphens: List<Char> = ['-', '\u{2010}', '\u{2011}', '\u{2012}', '\u{2013}', '\u{2212}']

// Returns a file that reads the same, but has other kinds of space and hyphen, invisible characters
// and accents that are characters of their own. A CSV file also gets spaces around its cells.
fn disguised(edit rng: Rng, text: Str, is_csv: Bool) -> Text {
  var written = ""
  for c in text.chars {
    is_padded = is_csv and c is ',' | '\n' and rng.chance(0.2)
    if is_padded { written.push_char(draw_char(edit rng, "Zs")) }
    if c == ' ' {
      written.push_char(draw_char(edit rng, "Zs"))
    } else if c == '-' {
      written.push_char(pick(edit rng, hyphens))
    } else {
      written.add(if rng.chance(0.5) { unicode.nfd("{c}") } else { "{c}" })
    }

    if is_padded and c == ',' { written.push_char(draw_char(edit rng, "Zs")) }

    // After other letters, some of these change how the letter is drawn.
    if Int(c) < 128 and rng.chance(0.05) {
      invisible = draw_char(edit rng, "Default_Ignorable_Code_Point")
      if not invisible.is_unsafe_to_print() { written.push_char(invisible) }
    }
  }

  written
}

test "files that read the same give the same report" (seed: u64) with scenarios {
  var rng = random.new(seed)
  files = draw_job(edit rng).files(edit rng)
  rewritten = Files {
    marks: disguised(edit rng, files.marks, is_csv: true),
    benchmarks: disguised(edit rng, files.benchmarks, is_csv: true),
    sections: disguised(edit rng, files.sections, is_csv: true),
    condition: disguised(edit rng, files.condition, is_csv: false),
  }

  plain = files.run()
  expect plain.exit_code == 0 and rewritten.run() == plain
}

// Replaces each cell of the benchmarks and the sections, given its column's heading and its text.
fn Files.rewrite_cells(edit self, rewrite: fn(Str, Str) -> Text) {
  @benchmarks = with_new_cells(@benchmarks, rewrite)
  @sections = with_new_cells(@sections, rewrite)
}

fn with_new_cells(file: Str, rewrite: fn(Str, Str) -> Text) -> Text {
  lines = file.lines()
  headings = lines[0].split(',').list()
  var text = "{lines[0]}"
  for line in lines[1..] {
    cells = line.split(',').list()
    rewritten = List.filled_by(cells.size, column => rewrite(headings[column], cells[column]))
    text.add("\n" + rewritten.join(","))
  }

  text
}

// Gives each mark up to three former names, some of which are also sections' names or tags.
fn Job.draw_former_names(self, edit rng: Rng) -> List<List<Text>> {
  var unused = List.filled_by(@names.size, n => "s{n}") + List.filled_by(@names.size, n => "M{n}")
  unused.append(List.filled_by(@names.size, n => "K {n}") + ["Kim", "DL-2", "2019"])
  rng.shuffle(edit unused)
  @names.map(_ => unused.split_off(unused.size - rng.below(4)))
}

test "the report is the same whichever names the rows use, and with no former names" (
  seed: u64,
  tolerance: Tolerance?,
) with scenarios {
  var rng = random.new(seed)
  job = draw_job(edit rng)
  former_names = job.draw_former_names(edit rng)
  options = if tolerance is some(k) { "--tolerance {k}" } else { "" }
  var files = job.files(edit rng)
  plain = files.run(options)
  files.marks = csv_text(edit rng, "mark,former_names", job.names.map(name => [name, ""]))
  expect plain.exit_code == 0 and files.run(options) == plain

  var rows = List<List<Text>>()
  for mark, name in job.names { rows.push([name, former_names[mark].join("; ")]) }
  files.marks = csv_text(edit rng, "mark,former_names", rows)
  files.rewrite_cells((_, cell) => {
    mark = job.names.find_where(name => name == cell) else return cell
    pick(edit rng, former_names[mark] + [job.names[mark]])
  })

  expect files.run(options) == plain
}

// Writes the same number with its point moved, and an exponent that makes up for that.
fn with_exponent(edit rng: Rng, number: Str) -> Text {
  (whole, fraction) = number.trim_prefix("-").cut('.')
  zeros = "0".repeat(if rng.chance(0.1) { 1200 } else { rng.below(3) })
  digits = zeros + whole + (fraction else "") + zeros
  point = rng.below(digits.size + 1)
  exponent = zeros.size + whole.size - point

  var text = if number.starts_with("-") { "-" } else { "" }
  text.add(if point < digits.size { "{digits[..point]}.{digits[point..]}" } else { digits })
  text.add(if rng.chance(0.5) { "e" } else { "E" })
  text.add(if exponent < 0 { "-" } else if rng.chance(0.5) { "+" } else { "" })
  text + exponent.abs().zero_pad(rng.below(6))
}

test "writing the numbers with exponents doesn't change the report" (
  seed: u64,
  tolerance: Tolerance,
) with scenarios {
  var rng = random.new(seed), files = draw_job(edit rng).files(edit rng)
  plain = files.run("--tolerance {tolerance}")
  files.rewrite_cells((heading, cell) => {
    if heading is not "height_m" | "difference_m" | "length_km" | "epoch" { return cell }
    if cell.is_empty() or cell.has('e') { return cell }  // An epoch may have an exponent already.
    with_exponent(edit rng, cell)
  })

  expect plain.exit_code == 0 and files.run("--tolerance {tolerance.units}E-02") == plain
}
