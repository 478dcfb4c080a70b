// Ready-made treads.
import ./tread { Tread }

pub table Pattern | label: Str {
  chevrons        | "Chevrons"
  morse           | "JPL Morse"
  rockets         | "Rockets"
  hearts          | "Hearts"
}

pub fn Pattern.tread(self) -> Tread {
  match self {
    :chevrons => Tread.drawn_by((column, row) => (column + (row - 4).abs() * 2) % 8 < 4)
    :morse => repeated(morse)
    :rockets => repeated(rocket)
    :hearts => repeated(heart)
  }
}

fn repeated(motif: [Str]) -> Tread {
  Tread.drawn_by((column, row) => motif[row][column % motif[row].size] == '#')
}

// Curiosity's wheels have holes that spell this, which it uses to measure how much they slip.
const morse = [
  "##....##....##....##...........................##....##...##....",
  ".##....##....##....##...##.#####.#####.#####....##....##...##...",
  "..##....##....##....##...........................##....##...##..",
  ".##....##....##....##...........................##....##...##...",
  "##....##....##....##....##.#####.#####.##......##....##...##....",
  ".##....##....##....##...........................##....##...##...",
  "..##....##....##....##...........................##....##...##..",
  ".##....##....##....##...##.#####.##.##..........##....##...##...",
  "##....##....##....##...........................##....##...##....",
]

const rocket = [
  "......#####.....................",
  ".......######...................",
  ".........##############.........",
  "....###..#########...#####......",
  ".######..#########...########...",
  "....###..#########...#####......",
  ".........##############.........",
  ".......######...................",
  "......#####.....................",
]

const heart = [
  "................",
  "...###...###....",
  "..#####.#####...",
  "..###########...",
  "...#########....",
  "....#######.....",
  "......###.......",
  ".......#........",
  "................",
]
