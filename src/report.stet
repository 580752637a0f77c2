// What the member reads: the cuts in order, and then what was fixed.
import ./preflight { Fix, Outcome }

fn describe_fix(fix: Fix) -> Text {
  match fix {
    :no_length(at, line) => "dropped line {line}, which has no length, at {at.exact_text()}"
    :doubled(overlap) => {
      stretch = "from {overlap.from.exact_text()} to {overlap.to.exact_text()}"
      "merged a doubled line {stretch} (lines {overlap.first_line}, {overlap.second_line})"
    }
  }
}

pub fn text(outcome: Outcome) -> Text {
  var report = ""
  for index, cut in outcome.cuts {
    report.add("cut {index + 1}: {cut.from.exact_text()} {cut.to.exact_text()}\n")
  }

  for fix in outcome.fixes { report.add("fixed: {describe_fix(fix)}\n") }
  report
}
