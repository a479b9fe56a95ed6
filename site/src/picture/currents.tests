import ../playing { run_for }
import ../valley { Valley }

test "streaks sink from the riverbed, and run under the bank toward the farm" {
  var world = Valley(1, 1), survey = Survey(), currents = Currents()
  run_for(edit world, 15)
  survey.update(world)
  currents.drift(survey, 0.01)

  streaks = currents.streaks.items()
  under_river = streaks.filter(streak => streak.at.x < 20 and streak.at.y > -12)
  under_bank = streaks.filter(streak => 40 < streak.at.x < 65)
  expect under_river.sum(streak => streak.velocity.y) < -F32(under_river.size)
  expect under_bank.sum(streak => streak.velocity.x) > F32(under_bank.size)
}
