import ../helpers/first_night { otto }
import ../helpers/rides { after }
import ../rules/night { Night }
import ../rules/timetable { nights }

test "gathering someone's grudges leaves out no loyalty or fear" {
  night = Night {
    ..nights[0],
    history: [
      :resents(:otto, :mina, 1),
      :friends(:otto, :mina, 2),
      :knows(:mina, :otto),
      :resents(:otto, :edith, 2),
      :knows(:edith, :otto),
      :friends(:otto, :lena, 1),
    ],
  }

  ride = after(Ride(night), [:chat(otto)])
  expect idle_grudges(ride, otto)?.figures
    == some(["Edith 2 (fear 3)", "Mina 1 (loyalty 2 + fear 3)"])
  expect stances_to_others(ride, otto).map(it => it.words) == ["Is fond of Lena."]
}
