// What a field or a word of a line is paired with, in the entry above.
import ./columns { Overhead }
import ./reasons { Reason }

// The index of the matching field or word above.
pub type Match = found(Size) | unclear(Reason)

pub table by_column(overhead: Overhead) -> Match {
  :one(i)  => :found(i)
  :nothing => :unclear(:nothing_above)
  :tangled => :unclear(:not_lined_up)
}
