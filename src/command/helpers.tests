// What the tests in this folder share.
import server/scenarios { CommandResult }

pub const one_test = "deadline: 5\ntest: Noise\ndays: 2\n"
pub const one_test_plan = """
  Build 1 prototype. No plan has fewer. Testing ends on day 2 of 5.

  P1
    days 1-2  Noise

  """

pub const small_example: [u8] = embed "../../examples/small.txt"
pub const small_plan: [u8] = embed "../../examples/small.out"
pub const rigs_example: [u8] = embed "../../examples/rigs.txt"
pub const rigs_plan: [u8] = embed "../../examples/rigs.out"
pub const fridge_example: [u8] = embed "../../examples/fridge.txt"

pub fn refusal(exit_code: u8, message: Str) -> CommandResult {
  CommandResult { exit_code, stderr: "protoplan: {message}\n" }
}

pub fn without_its_treatment(line: Int, condition: Str) -> CommandResult {
  refusal(
    2,
    "line {line}: 'After' needs the unit {condition}, and no earlier test of this series leaves it "
      + "so; list the treatment in the series, or have 'Before' need '{condition}'",
  )
}
