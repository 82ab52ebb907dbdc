// What the command reports about heat input.
import server/scenarios { CommandResult, read_file }
import ./burst { Burst, Sample }
import ./fixtures { recorded, weld }
import ./main { limits_for, one_pass, run_on, with_tool }

test "a cold stretch is too cold in the summary and in its row" with scenarios {
  with_tool(() => {
    stdout = """
      Seam 7: NEEDS REVIEW
        pass 1, 0.0 to 80.0 mm: too cold at 0.500 kJ/mm

      Bursts: 1 in passes, 0 unassigned

      """
    expect run_on(limits_for([7], one_pass, length_mm: 80), [recorded([weld(0, 80, amps: 100)])])
      == CommandResult { exit_code: 1, stdout }
    expect read_file("reports/seam-7.txt")?.ends_with("0.0   80.0  0.500  too cold\n") == true
  })
}

test "a restart neither warms a cold weld nor overheats a sound one" with scenarios {
  with_tool(() => {
    cold = [weld(0, 55, amps: 140), weld(35, 80, 70, amps: 140)]
    sound = [weld(0, 55, 400, amps: 220, seam: 8), weld(35, 80, 470, amps: 220, seam: 8)]
    stdout = """
      Seam 7: NEEDS REVIEW
        pass 1, 0.0 to 80.0 mm: too cold at 0.700 kJ/mm
      Seam 8: complete and within limits

      Bursts: 4 in passes, 0 unassigned

      """
    expect run_on(limits_for([7, 8], one_pass, length_mm: 80), [recorded(cold[..] + sound)])
      == CommandResult { exit_code: 1, stdout }
    expect read_file("reports/seam-8.txt")?.contains("80.0  1.100  within limits") == true
  })
}

test "travel with the arc out needs review, and a pause with it out doesn't" with scenarios {
  with_tool(() => {
    crossing = weld(0, 290, arc_out: List.filled_by(15, i => 115 + i))
    steady = weld(0, 80, 400, seam: 8)
    var samples = copy steady.samples.value
    samples.insert(63, Sample { centivolts: 2500, deciamps: 0, distance: 630 })
    stdout = """
      Seam 7: NEEDS REVIEW
        pass 1, 96.6 to 193.3 mm: arc out
      Seam 8: complete and within limits

      Bursts: 2 in passes, 0 unassigned

      """
    bytes = recorded([crossing, Burst(steady.head, samples)])
    rows = limits_for([7], one_pass) + limits_for([8], one_pass, length_mm: 80)
    expect run_on(rows, [bytes]) == CommandResult { exit_code: 1, stdout }
    expect read_file("reports/seam-7.txt")?.contains("96.6  193.3      ?  arc out\n") == true
  })
}
