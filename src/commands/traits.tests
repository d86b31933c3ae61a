// What `traits` prints.
import server/scenarios { run_command, write_file }
import ../main { printed, with_tool }

test "traits shows how repeatable each trait is, or why it didn't settle" with scenarios {
  with_tool(() => {
    expect run_command("traits trial.csv") == printed("""
      trait   plots  average  repeats  repeatability  fit
      yield       6    16.00        2           0.88  settled
      oil         6    1.841        1           0.98  settled
      mildew      3        -        -              -  not settled: too few repeat plots to tell merit from noise
      """)
    expect run_command("traits trial.csv --csv --rounds 1") == printed("""
      trait,plots,average,repeats,repeatability,fit
      yield,6,16.00,2,0.88,settled
      oil,6,,,,not settled: still moving after the last round
      mildew,3,,,,not settled: too few repeat plots to tell merit from noise
      """)
  })
}

test "traits gives each trait its own reason for not settling" with scenarios {
  with_tool(() => {
    write_file(
      "made.csv",
      """
        variety,block,year,yield,oil,mildew,color,cones
        Ann,north,2025,11,,1,3,40
        Bo,north,2025,13,NA,4,3,
        Cy,north,2025,18,,2,3,
        Ann,south,2025,13,,,5,
        Bo,south,2025,19,,,5,52
        Cy,south,2025,22,,,5,
        """,
    )
    expect run_command("traits made.csv") == printed("""
      trait   plots  average  repeats  repeatability  fit
      yield       6    16.00        2           0.88  settled
      oil         0        -        -              -  not settled: never measured
      mildew      3        -        -              -  not settled: too few repeat plots to tell merit from noise
      color       6        -        -              -  not settled: nothing varies apart from blocks and years
      cones       2        -        -              -  not settled: varieties can't be told apart from their blocks and years
      """)
  })
}
