// Which pupil gets which puzzle, as a class set prints it.
import server/scenarios
import ./tool { run_class, seed_7_success, small_puzzle, with_tool }

test "a class set lists its pupils, and then its three files" with scenarios {
  with_tool(() => {
    expect run_class("Ada\nBen\nCleo\n", "--seed 7") == seed_7_success(["Ada", "Ben", "Cleo"])
  })
}

test "a class set's numbers begin at the seed, and its files are named for its size"
    with scenarios {
  with_tool(() => {
    outcome = run_class("Ada\nBen\n", "--seed 100 --groups 4")
    expect outcome.exit_code == 0 and outcome.stderr == ""
    expect outcome.stdout == """
      Ada\t100\tBarrel\t(((A E) C) ((D F) B))
      Ben\t101\tDovecote\t(((B F) A) ((C E) D))
      ./class-100-6x4-sheets.html
      ./class-100-6x4-keys.html
      ./class-100-6x4-marking.svg

      """
  })
}

test "a pupil doesn't get a number whose answer a classmate has" with scenarios {
  with_tool(() => {
    list = "Ada\nBen\nCleo\nDev\n"
    outcome = run_class(list, "--seed 34 --sites 5 --groups 4")
    expect outcome.exit_code == 0 and outcome.stderr == ""
    expect outcome.stdout == """
      Ada\t34\tBarrel\t(((A E) C) (B D))
      Ben\t35\tDovecote\t(((B E) A) (C D))
      Cleo\t36\tDovecote\t(((A B) C) (D E))
      Dev\t38\tChimney\t(((B D) E) (A C))
      ./class-34-5x4-sheets.html
      ./class-34-5x4-keys.html
      ./class-34-5x4-marking.svg

      """
  })
}

test "a class's numbers go on from the largest to 0" with scenarios {
  with_tool(() => {
    list = "Ada\nBen\nCleo\n"
    outcome = run_class(list, "--seed 9223372036854775806 --sites 7 --groups 3")
    expect outcome.exit_code == 0 and outcome.stderr == ""
    expect outcome.stdout == """
      Ada\t9223372036854775806\tDovecote\t(((C F) (E G)) ((A B) D))
      Ben\t9223372036854775807\tChimney\t(((A F) (C D)) ((E G) B))
      Cleo\t0\tBarrel\t(((A C) (D E)) ((F G) B))
      ./class-9223372036854775806-7x3-sheets.html
      ./class-9223372036854775806-7x3-keys.html
      ./class-9223372036854775806-7x3-marking.svg

      """
  })
}

test "a class with more pupils than brackets is made, with a warning" with scenarios {
  with_tool(() => {
    list = "Ada\nBen\nCleo\nDev\nEli\nFay\nGus\n"
    outcome = run_class(list, "--seed 1 --sites 4 --groups 3")
    expect outcome.exit_code == 0
    expect outcome.stderr.contains("answers repeat every 3 pupils. More sites would help.")
    expect outcome.stdout == """
      Ada\t1\tDovecote\t((A D) (B C))
      Ben\t2\tChimney\t((A C) (B D))
      Cleo\t4\tChimney\t((A B) (C D))
      Dev\t5\tChimney\t((A D) (B C))
      Eli\t6\tDovecote\t((A C) (B D))
      Fay\t8\tAttic\t((A B) (C D))
      Gus\t16\tDovecote\t((A D) (B C))
      ./class-1-4x3-sheets.html
      ./class-1-4x3-keys.html
      ./class-1-4x3-marking.svg

      """
  })
}

test "with --bees too, numbers are skipped and a repeat is warned of" with scenarios {
  with_tool(() => {
    outcome = run_class("Ada\nBen\nCy\nDev\n", "--seed 7 --sites 4 --groups 4 --bees 20")
    expect outcome.exit_code == 0 and outcome.stderr.contains("repeat")
    expect outcome.stdout == """
      Ada\t7\tBarrel\t((A C) (B D))
      Ben\t8\tChimney\t((A B) (C D))
      Cy\t14\tChimney\t((A D) (B C))
      Dev\t20\tAttic\t((A C) (B D))
      ./class-7-4x4x20-sheets.html
      ./class-7-4x4x20-keys.html
      ./class-7-4x4x20-marking.svg

      """
  })
}

test "there's only a warning if there are more pupils than brackets" with scenarios {
  with_tool(() => {
    expect run_class("Ada\nBen\nCleo", small_puzzle).stderr == ""
    expect run_class("Ada\nBen\nCleo\nDev", small_puzzle).stderr.contains("repeat")
  })
}
