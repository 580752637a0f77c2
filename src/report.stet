// What the member reads: the cuts in order, what was fixed, and the problems that remain.
import ./drawing { Cut, Drawing }
import ./exact { Point }
import ./input { Format }
import ./preflight { Fix, Outcome }
import ./problems { Problem, Reason }

// A fraction is hard to find in a drawing program, so a place that needs one is rounded as well.
fn describe_place(at: Point) -> Text {
  exact = at.exact_text()
  if exact.has('/') { "{exact}, about {at.rounded_text()}" } else { exact }
}

fn describe_lines(sources: [Size], format: Format) -> Text {
  var named = sources.map(source => format.line_in_file(source))

  // A line of text is named twice if a repair has folded it onto itself.
  if format is :svg(..) { named.dedup() }
  noun = if named.size == 1 { "line" } else { "lines" }
  "({noun} {named.map(line => "{line}").join(", ")})"
}

fn describe_cut(cut: Cut, drawing: Drawing) -> Text {
  kind = if cut.is_closed { "outline" } else { "path" }
  inside = if cut.inside is some(index) { " inside cut {index + 1}" } else { "" }
  "{kind}{inside}: {drawing.route(cut).map(point => point.exact_text()).join(" ")}"
}

fn describe_fix(fix: Fix, format: Format) -> Text {
  match fix {
    :no_length(at, source) =>
      "dropped line {format.line_in_file(source)}, which has no length, at {at.exact_text()}"
    :doubled(overlap) => {
      stretch = "from {overlap.from.exact_text()} to {overlap.to.exact_text()}"
      lines = describe_lines([overlap.first_source, overlap.second_source], format)
      "merged a doubled line {stretch} {lines}"
    }
    :joined(first, second, meeting) =>
      "joined loose ends {first.exact_text()} and {second.exact_text()} at {meeting.exact_text()}"
  }
}

fn describe_reason(reason: Reason) -> Text {
  match reason {
    :no_partner => "no other loose end is within the gap"
    :several_partners(first, second) =>
      "it has several possible partners, such as {first.exact_text()} and {second.exact_text()}"
    :partner_has_others(partner) => "its partner at {partner.exact_text()} has others"
    :cannot_join(partner) => "it can't be joined safely to {partner.exact_text()}"
  }
}

fn describe_problem(problem: Problem, format: Format) -> Text {
  place = "at {describe_place(problem.at)} {describe_lines(problem.sources, format)}"
  match problem.kind {
    :loose_end(reason) => "loose end {place}: {describe_reason(reason)}"
    :branch => "branch {place}"
    :crossing => "crossing {place}"
  }
}

// The lines of the report that follow its cuts.
pub fn findings(outcome: Outcome, format: Format) -> Text {
  var lines = ""
  for fix in outcome.fixes { lines.add("fixed: {describe_fix(fix, format)}\n") }
  for problem in outcome.problems { lines.add("problem: {describe_problem(problem, format)}\n") }
  lines
}

pub fn text(outcome: Outcome, format: Format) -> Text {
  var report = ""
  for index, cut in outcome.cuts {
    report.add("cut {index + 1}: {describe_cut(cut, outcome.cleaned)}\n")
  }

  report + findings(outcome, format)
}
