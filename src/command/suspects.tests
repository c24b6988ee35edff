// The suspects and the doubtful marks that a rejection leaves along a line of sections.
import server/scenarios { write_file }
import ../main { with_tool }
import ./inputs { double_run, write_double_run }
import ./outputs { doubtful_marks, report_of, rows_of, saved_report, section }

test "a rejection in a line of sections has suspects, and leaves marks in doubt" with scenarios {
  with_tool(() => {
    write_file(
      "lines.csv",
      """
        from,to,difference,length
        A,N,2.0004,1
        N,A,-1.9998,1
        N,P1,0.5003,1
        P1,P2,0.7498,1.5
        P2,P3,-0.2502,0.8
        P3,P4,2.1001,1.2
        P2,S,0.3,0.4
        P4,Z,0.9,1
        N,Z,2.9994,2
        A,T,0.125,0.5

        """,
    )
    write_file("fixed.csv", "mark,height\nA,100\nZ,105\n")
    write_file(
      "blocks.csv",
      "mark,block\nN,west\nP1,west\nP2,east\nP3,east\nP4,east\nS,east\nT,west\n",
    )
    report = report_of("lines.csv fixed.csv --blocks blocks.csv --sigma 1 --reject 4")
    expect rows_of(report, "Rejected") == ["4 N P1 0.50030 -1000.20 -411.78 5-7, 9"]
    expect doubtful_marks(report) == ["P1", "P2", "P3", "P4", "S"]
    expect report == saved_report("line_of_sections")
  })
}

test "the earlier of a forward and back pair goes, and the only benchmark isn't in doubt"
    with scenarios {
  with_tool(() => {
    write_file(
      "lines.csv",
      """
        from,to,difference,length
        A,B,1.5,1
        B,A,-1.54,1
        B,C,0.7002,1
        C,B,-0.6996,1

        """,
    )
    write_file("fixed.csv", "mark,height\nA,50\n")
    report = report_of("lines.csv fixed.csv --sigma 1 --reject 4")
    expect rows_of(report, "Rejected") == ["2 A B 1.50000 40.00 28.28 3"]
    expect doubtful_marks(report) == ["B", "C"]
    expect report == saved_report("forward_and_back_pair")
  })
}

test "a line leveled forward and back that miscloses is all in doubt" with scenarios {
  with_tool(() => {
    write_double_run(height_of_b: "104.050")
    report = report_of("lines.csv fixed.csv --sigma 1 --reject 4")
    expect rows_of(report, "Rejected")
      == ["4 P Q 0.79960 50.40 16.70 -", "5 Q P -0.80120 -48.80 -30.86 2-3, 6-9"]
    expect doubtful_marks(report) == ["A", "P", "Q", "R", "B"]
    expect report == saved_report("double_run_misclosed")
  })
}

test "a section isn't gone until its last run is, though more would be rejected" with scenarios {
  with_tool(() => {
    write_double_run(height_of_b: "104.050")
    report = report_of("lines.csv fixed.csv --sigma 1 --reject 4 --max-rejected 1")
    expect rows_of(report, "Rejected") == ["4 P Q 0.79960 21.12 16.70 -"]
    expect section(report, "Summary").has("rejected 1, stopped with more to reject")
    expect doubtful_marks(report) == []
    expect report == saved_report("double_run_stopped_early")
  })
}

test "rejecting one bad run of a section in a loop leaves no suspects" with scenarios {
  with_tool(() => {
    write_double_run(double_run.replace("1.5001", "1.5401"))
    report = report_of("lines.csv fixed.csv --sigma 1 --reject 4")
    expect rows_of(report, "Rejected") == ["6 Q R 1.54010 -40.48 -32.00 -"]
    expect doubtful_marks(report) == []
    expect report == saved_report("double_run_one_bad_run")
  })
}

test "a section's runs may be anywhere in the file, and a spur's aren't suspects" with scenarios {
  with_tool(() => {
    write_file(
      "lines.csv",
      """
        from,to,difference,length
        A,N,2.0002,1
        N,B,2.9997,1
        A,B,5.0004,2
        N,P,1.0003,1
        P,Q,-0.4402,1
        Q,R,1.2001,1
        R,B,1.2996,1
        Q,S,0.3002,1
        N,T,0.7001,1
        N,A,-1.9996,1
        B,N,-3.0003,1
        P,N,-0.9989,1
        Q,P,0.4399,1
        B,R,-1.3001,1
        R,B,1.3002,1
        S,Q,-0.2998,1
        T,N,-0.6997,1

        """,
    )
    write_file("fixed.csv", "mark,height\nA,10.000\nB,15.000\n")
    write_file("blocks.csv", "mark,block\nN,west\nT,west\nP,west\nQ,east\nR,east\nS,east\n")
    report = report_of("lines.csv fixed.csv --blocks blocks.csv --sigma 1 --reject 4")
    expect rows_of(report, "Rejected") == ["7 Q R 1.20010 -59.57 -37.06 5-6, 8, 13-16"]
    expect doubtful_marks(report) == ["P", "Q", "R", "S"]
    expect report == saved_report("scattered_runs")
  })
}

test "a suspect stays listed if it's rejected later, or is a suspect again" with scenarios {
  with_tool(() => {
    write_file(
      "lines.csv",
      """
        from,to,difference,length
        A,P,1.2003,1
        P,A,-1.1999,1
        P,Q,0.7996,1
        Q,R,1.5001,1
        R,Q,-1.4877,1
        R,B,0.4998,1
        B,R,-0.5002,1

        """,
    )
    write_file("fixed.csv", "mark,height\nA,100.000\nB,104.500\n")
    report = report_of("lines.csv fixed.csv --sigma 1 --reject 4")
    expect rows_of(report, "Rejected")
      == ["4 P Q 0.79960 512.60 320.28 2-3, 5-8", "5 Q R 1.50010 -12.40 -8.77 6"]
    expect report == saved_report("suspect_twice")
  })
}

test "a mark's lines to two benchmarks are two sections" with scenarios {
  with_tool(() => {
    write_file(
      "lines.csv",
      """
        from,to,difference,length
        A,N,2.0002,1
        N,B,2.9997,1
        N,P,1.0003,1
        P,N,-0.9999,1
        P,Q,0.4996,1
        Q,P,-0.5013,1
        Q,C,1.2001,1
        C,Q,-1.1998,1

        """,
    )
    write_file("fixed.csv", "mark,height\nA,10.000\nB,15.000\nC,14.760\n")
    report = report_of("lines.csv fixed.csv --sigma 1 --reject 4")
    expect rows_of(report, "Rejected")
      == ["6 P Q 0.49960 60.10 19.81 -", "7 Q P -0.50130 -58.40 -36.94 4-5, 8-9"]
    expect doubtful_marks(report) == ["P", "Q", "C"]
    expect report == saved_report("lines_to_two_benchmarks")
  })
}
