// Everyone who rides the night bus, and the traits that the rules go by.
import ./web { Points }

// Shame is how much they fear being exposed. Reserve is the loyalty at which they tell you their
// own secret. Nose is added to the smell that reaches their seat.
pub table Person | called: Str | shame: Points | reserve: Int | nose: Int {
  you            | "You"       | 3             | 0            | 0
  mina           | "Mina"      | 3             | 1            | 0
  otto           | "Otto"      | 3             | 2            | 0
  priya          | "Priya"     | 4             | 2            | 0
  anjali         | "Anjali"    | 2             | 3            | 1
  bruno          | "Bruno"     | 2             | 1            | 1
  edith          | "Edith"     | 4             | 4            | 0
  tall           | "Mr. Tall"  | 3             | 3            | -1
  lena           | "Lena"      | 2             | 2            | 0
  yusuf          | "Yusuf"     | 3             | 2            | -2
}
