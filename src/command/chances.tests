// How a cutoff and a chance follow from the history.
import server/scenarios
import ./tool { expect_csv, past, with_tool, write_rows }

test "one very hard year gives no hope to a rank far behind every cutoff" with scenarios {
  expected = """
    student,chance,label,cutoff,code,university,name,warnings
    Ann,62,likely,9400,A1,U,One hard year,erratic history
    Ann,99,safe,10600,A2,U,One easier year,erratic history
    Bo,26,ambitious,9400,A1,U,One hard year,erratic history
    Bo,80,likely,10600,A2,U,One easier year,erratic history
    Cy,1,remote,9400,A1,U,One hard year,erratic history
    Cy,8,remote,10600,A2,U,One easier year,erratic history
    Di,1,remote,9400,A1,U,One hard year,erratic history
    Di,1,remote,10600,A2,U,One easier year,erratic history
    """
  with_tool(() => {
    write_rows(
      ["A1,U,One hard year,f,50,", "A2,U,One easier year,f,50,"],
      [
        past("A1", [10_000, 10_000, 10_000, 10_000, 1000]),
        past("A2", [10_000, 10_000, 10_000, 10_000, 19_000]),
      ],
      ["Ann,5000,,", "Bo,9900,,", "Cy,12000,,", "Di,50000,,"],
    )
    expect_csv("estimates p h s", expected)
  })
}

test "one year when a program didn't fill doesn't make it look easy" with scenarios {
  expected = """
    student,choice,chance,label,cutoff,code,university,name,warnings
    Ann,1,99,safe,20000,A2,U,Steady,
    Bo,1,99,safe,5010,A1,U,Freak year,erratic history
    Bo,2,99,safe,20000,A2,U,Steady,
    """
  with_tool(() => {
    write_rows(
      ["A1,U,Freak year,f,50,", "A2,U,Steady,f,50,"],
      [past("A1", [30_000, 5000, 5100, 4900, 5000]), past("A2", [20_000; 5])],
      ["Ann,13000,,", "Bo,3000,,"],
    )
    expect_csv("lists p h s", expected)
  })
}

test "a year is only left out if it's over twice each of two or more others" with scenarios {
  programs: List<Text> = [
    "B1,U,Exactly twice,f,50,",
    "B2,U,Just over twice,f,50,",
    "B3,U,Two years,f,50,",
    "B4,U,Two easy years,f,50,",
    "B5,U,Exactly twice with new seats,f,70,",
  ]
  history: List<Text> = [
    past("B1", [10_000, 5000, 5000]),
    past("B2", [10_001, 5000, 5000]),
    past("B3", [30_000, 5000]),
    past("B4", [30_000, 20_000, 5000, 5000, 5000]),
    past("B5", [8000, 4000, 4000], seats: 30),
  ]
  expected = """
    cutoff,code,university,name,warnings
    5000,B2,U,Just over twice,erratic history
    7004,B5,U,Exactly twice with new seats,erratic history
    7083,B1,U,Exactly twice,erratic history
    17333,B4,U,Two easy years,erratic history
    "18889","B3","U","Two years","thin history; erratic history"
    """
  with_tool(() => {
    write_rows(programs, history)
    expect_csv("cutoffs p h", expected)
  })
}

test "a year that's left out still gives its warning, and its limit of 89%" with scenarios {
  expected = """
    student,chance,label,cutoff,code,university,name,warnings
    Ann,99,safe,10000,A1,U,Once had one seat,erratic history
    Bo,89,likely,10000,A1,U,Once had one seat,erratic history
    Cy,1,remote,10000,A1,U,Once had one seat,erratic history
    """
  with_tool(() => {
    write_rows(
      ["A1,U,Once had one seat,f,81,"],
      [past("A1", [10_000; 4], seats: 81), "A1,2022,9000,1"],
      ["Ann,8000,,", "Bo,9000,,", "Cy,13000,,"],
    )
    expect_csv("estimates p h s", expected)
  })
}
