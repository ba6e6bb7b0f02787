// The scenarios in examples/.
import server/scenarios { run_command, write_file }
import ../main { with_tool }

const stale_example: [u8] = embed "../../examples/stale.mesh"
const chaos_example: [u8] = embed "../../examples/chaos.mesh"

test "the examples do what they say" with scenarios {
  with_tool(() => {
    write_file("stale.mesh", stale_example)
    stale = run_command("stale.mesh")
    expect stale.exit_code == 0
    expect stale.stdout.contains("[31.230s] B: lost, B has no route\n[31.230s] C -> B: lost")
    expect stale.stdout.contains("B -> C -> A: delivered")

    write_file("chaos.mesh", chaos_example)
    expect run_command("chaos.mesh").stdout.contains("15 pairs connected and reachable, 0 cut off")
  })
}
