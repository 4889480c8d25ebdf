import ../audit { Breach }
import ../outlines { Gap }
import ../shapes { at }

// What's shaded for these breaches between pieces 3 and 5.
fn shading(breaches: List<Breach>) -> List<Text> {
  gap = Gap { length: 0, start: at(0, 0), end: at(0, 0) }
  conflict = Conflict { first: 3, second: 5, gap, breaches }
  (intrusions(conflict) + illegal_overlap(conflict)).map(part => part.text())
}

const first_piece = "<use href='#piece3' clip-path='url(#within5)'/>"
const second_piece = "<use href='#piece5' clip-path='url(#within3)'/>"
const shared_ground = "<use href='#zone3' clip-path='url(#within5)'/>"

test shading {
  [:first_intrudes]                      => [first_piece]
  [:second_intrudes]                     => [second_piece]
  [:first_intrudes, :second_intrudes]    => [first_piece, second_piece]
  [:contact]                             => [first_piece, second_piece]
  [:uncovered_overlap]                   => [shared_ground]
  [:forbidden_overlap("ban")]            => [shared_ground]
  [:second_intrudes, :uncovered_overlap] => [second_piece, shared_ground]
}
