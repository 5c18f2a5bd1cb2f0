// How even a cloth is.
import ./cloth { Cloth, Length, section_count }

pub fn longest(cloth: Cloth) -> Length { cloth.lengths.max() else panic("a cloth has sections") }

pub fn shortest(cloth: Cloth) -> Length { cloth.lengths.min() else panic("a cloth has sections") }

pub fn average(cloth: Cloth) -> F64 { F64(cloth.total()) / F64(section_count) }

// The greatest difference between two sections.
pub fn spread(cloth: Cloth) -> Size {
  claim every a in cloth.lengths {
    every b in cloth.lengths { a - b <= result }
  }

  claim any a in cloth.lengths {
    any b in cloth.lengths { a - b == result }
  }

  longest(cloth) - shortest(cloth)
}

pub table Grade | stars: Int | widest_spread: Int? | title: Str {
  wedding       | 5          | 14                  | "Fit for a wedding"
  sabbath       | 4          | 22                  | "A good Sunday jacket"
  working       | 3          | 32                  | "An honest working coat"
  blanket       | 2          | 50                  | "It'll do for a blanket"
  dog           | 1          | none                | "The dog will love it"
}

pub fn grade(spread: Size) -> Grade {
  Grade.all.first_where(it => spread <= (it.widest_spread else spread))
    else panic("the last grade takes any spread")
}
