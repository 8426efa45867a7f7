// The nights that were written by hand, from the gentlest to the hardest, and then one with
// talkers.
import ./night { Night }
import ./seats { row_of, seat_count, you }

pub const nights: List<Night> = [
  Night {
    title: "The Last Bus Home",
    premise: "The durian is barely ripe, and hardly anyone has fallen out yet.",
    seating: [:yusuf, :anjali, :mina, :lena, :edith, :otto, :you, :priya],
    ripeness: [2, 3, 4, 5],
    history: [
      :knows(:otto, :mina),
      :resents(:otto, :mina, 1),
      :friends(:otto, :mina, 1),
      :knows(:lena, :priya),
      :knows(:edith, :otto),
      :knows(:yusuf, :anjali),
      :friends(:mina, :lena, 2),
    ],
  },
  Night {
    title: "Family Matters",
    premise: "Priya has seen what's in her sister's handbag, and is trying to rise above it.",
    seating: [:tall, :otto, :mina, :priya, :lena, :anjali, :you, :bruno],
    ripeness: [2, 3, 5, 5],
    history: [
      :knows(:priya, :anjali),
      :resents(:priya, :anjali, 2),
      :friends(:priya, :anjali, 2),
      :knows(:mina, :priya),
      :knows(:otto, :tall),
      :knows(:tall, :otto),
      :resents(:otto, :tall, 1),
      :knows(:lena, :bruno),
      :friends(:lena, :anjali, 2),
    ],
  },
  Night {
    title: "Dominoes",
    premise: "Everybody has something on somebody. It would only take one.",
    seating: [:priya, :bruno, :edith, :yusuf, :mina, :anjali, :you, :otto],
    ripeness: [2, 3, 5, 6],
    history: [
      :knows(:edith, :bruno),
      :resents(:edith, :bruno, 1),
      :knows(:bruno, :yusuf),
      :knows(:yusuf, :priya),
      :knows(:priya, :anjali),
      :knows(:anjali, :mina),
      :knows(:mina, :otto),
      :knows(:otto, :edith),
      :resents(:anjali, :priya, 2),
    ],
  },
  Night {
    title: "Overripe",
    premise: "It's a warm night, the heater is stuck on, and the durian has begun to split.",
    seating: [:lena, :anjali, :tall, :edith, :priya, :mina, :you, :otto],
    ripeness: [3, 5, 6, 7],
    history: [
      :knows(:lena, :anjali),
      :knows(:lena, :edith),
      :knows(:mina, :tall),
      :knows(:mina, :otto),
      :knows(:otto, :priya),
      :knows(:edith, :mina),
      :resents(:edith, :mina, 1),
      :friends(:edith, :mina, 2),
      :resents(:tall, :anjali, 2),
      :friends(:otto, :edith, 2),
    ],
  },
  Night {
    title: "Pass It On",
    premise: "Anjali and Lena are sitting together, and they do like to talk.",
    seating: [:tall, :anjali, :lena, :otto, :edith, :mina, :you, :priya],
    ripeness: [2, 3, 4, 5],
    history: [
      :knows(:lena, :edith),
      :knows(:lena, :priya),
      :knows(:anjali, :mina),
      :friends(:lena, :priya, 2),
      :resents(:tall, :edith, 1),
      :resents(:otto, :mina, 1),
    ],
    talkers: [:anjali, :lena],
  },
]

// You sit in your own seat, and the sister whom Priya is avoiding is always in row two.
expect nights.all(night => night.seat_of(:you) == you and row_of(night.seat_of(:anjali)) == 2)
expect nights.all(night => Set.of(night.seating).size == seat_count)
