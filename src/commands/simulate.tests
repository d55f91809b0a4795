// The report that `simulate` prints. test/run.sh checks a whole month's.
import server/scenarios { run_command }
import ../main { with_tool }

test "simulate prints the day that README.md shows" with scenarios {
  chart = """
      no power  ..................xxxxx....xxxxxxxxxxxxxxx.......................xxx....
      old pump  ....................UU.UBB..............................BBB.............
      new pump  ....................UUUUU.....................BBB.......BBB......BBBB...
      disagree  ....................!!!!!!....................!!!................!!!!...
    """
  with_tool(() => {
    outcome = run_command("simulate --days 1 --seed 5")
    expect outcome.exit_code == 0 and outcome.stdout.contains(chart)
    expect outcome.stdout.contains("#3 on day 1 at 07:10:48, for 4m2s")
  })
}
