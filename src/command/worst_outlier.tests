// Which outlier the summary calls the worst.
import server/scenarios { write_file }
import ../main { with_tool }
import ../division { Proposal }
import ../model
import ../network { Network }
import ../samples { Layout, Survey }
import ./inputs { write_survey }
import ./outputs { report_of, rows_of }

test "the worst outlier is one that's flagged, though another rounds to the same" with scenarios {
  with_tool(() => {
    write_file("close.csv", "from,to,difference,length\nA,B,0.003288,1\nA,B,0.003292,1\n")
    write_file("fixed.csv", "mark,height\nA,100\nB,100\n")
    report = report_of("close.csv fixed.csv --sigma 1")
    expect report.contains("1 standardized beyond 3.29, the worst on line 3\n")
  })
}

test "the worst outlier is the misread line, though a good one prints the same" with scenarios {
  with_tool(() => {
    write_file(
      "lines.csv",
      """
        from,to,difference,length
        A,B,1.0000,0.05
        B,A,-2.0000,0.05
        B,C,3.0004,20
        C,B,-2.9990,20
        C,A,-4.0012,20
        A,C,3.9995,20

        """,
    )
    report = report_of("lines.csv fixed.csv")
    expect report.contains("2 standardized beyond 1.98, the worst on line 3\n")
    expect rows_of(report, "Residuals")[..2]
      == ["2 A B 1.00000 499.38 0.501 2.00 OUTLIER", "3 B A -2.00000 500.62 0.501 2.00 OUTLIER"]
  })
}

test "the worst of a loop's outliers, which all tie, is the earliest" with scenarios {
  with_tool(() => {
    write_file(
      "lines.csv",
      "from,to,difference,length\nA,S,0.5000,1\nA,B,1.0003,0.7\nB,C,2.0301,2.9\nC,A,-3.0000,1.3\n",
    )
    report = report_of("lines.csv fixed.csv --sigma 1")
    expect report.contains("3 standardized beyond 3.29, the worst on line 3\n")
  })
}

// The model rejects the largest outlier first, or the earliest that ties with it.
fn expect_worst_goes_first(network: Network, proposal: Proposal) {
  first = model.rejected(network, 0.001, 0.0).first()?.line
  with_tool(() => {
    write_survey(network, proposal)
    report = report_of("lines.csv fixed.csv --blocks blocks.csv --sigma 1")
    named = report.cut_text(", the worst on line ").1?.cut('\n').0
    expect named == first.map(line => "{line}")
  })
}

test "the worst outlier of any network is the one to reject first" (survey: Survey, layout: Layout)
    with scenarios {
  expect_worst_goes_first(survey.network(), layout.proposal())
}

type Steps = Int where -4 <= it <= 4
type FewMisses = List<(Steps, Bool)> where 2 <= it.size <= 5

test "the worst outlier is the one to reject first, however close the others are" (
  misses: FewMisses,
) with scenarios {
  // In meters, so these are right at the limit, well beyond it, and printed with many digits.
  size = each(0.0032905, 0.01, 50.0)

  // With the smallest, three steps apart is a tie and four isn't.
  step = each(3e-7, 3e-5, 3e-3)
  lines = misses.map(((steps, is_low)) => {
    samples.observe(0, 1, size * (1.0 + step * F64(steps)) * if is_low { -1.0 } else { 1.0 })
  })

  network = samples.network_of(2, [(0, 0.0), (1, 0.0)], lines)
  expect_worst_goes_first(network, division.one_block(network))
}
