import ../helpers/made_up_night { anjali, edith, made_up, mina, otto }
import ../helpers/rides { after }

test "a warning counts the durian's way along a row of talkers, until one of them is hushed" {
  // Mina resents you, but can't smell a thing.
  ride = made_up([:knows(:priya, :you), :resents(:mina, :you, 1)], talkers: [:priya, :anjali])
  expect warnings(ride, mina) == Warnings { as_things_stand: 2 }
  expect warnings(after(ride, [:confide(anjali, you)]), mina) == Warnings {}
  expect warnings(after(ride, [:confide(anjali, you), :ask(anjali, :back_me)]), mina)
    == Warnings { as_things_stand: 1 }
  expect warnings(after(ride, [:confide(anjali, you), :ask(anjali, :hush)]), mina) == Warnings {}
}

test "a warning counts the fear that a whisper to your backer will cause" {
  // Otto's smell goes 0, 3, 3, 4, and his secret is worth 3.
  ride = made_up([:knows(:bruno, :otto)], talkers: [:bruno], ripeness: [0, 4, 4, 5])
  expect warnings(ride, otto) == Warnings { as_things_stand: 1 }
  expect warnings(after(ride, [:confide(edith, you), :ask(edith, :back_me)]), otto)
    == Warnings { as_things_stand: 3, if_exposed: 1 }
}
