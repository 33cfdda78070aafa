// Terms in an 8-bit word, for the tests of terms and equations.
import big { Nat }
import ./catalog { Table }
import ./terms { Term }
import ./word { WordSize }

pub const size = WordSize { bits: 8 }

// The truth tables of the first two variables.
pub const x: Table = 0xAAAA
pub const y: Table = 0xCCCC

pub fn term(coefficient: Int, table: Table) -> Term {
  Term { coefficient: Nat.from_u64(u64(coefficient.floor_mod(256))), table }
}
