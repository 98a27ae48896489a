// A reference has one value on a board, whichever stages use it. So whatever depends on one is
// worked out with it held at each end of its tolerance in turn, and only then is the worst taken.
part proofs/corners

import ./circuit { RealBoard, RealReference, RealReferences, Socket }
import ./span { Exact, frac, is_at_most }

// Some of the two references. As a corner, it's those that are at their largest.
pub type Corner = neither | negative | positive | both

// A value at each corner. It's kept only once for the ends of a reference that it doesn't follow,
// since most follow neither.
pub data Corners<T> { follows: Corner, values: List<T> }
  where values.size == place_of(follows, :both) + 1

// Where a corner's value is kept.
table place_of(follows: Corner, corner: Corner) -> Int {
  :negative | :negative or :both => 1
  :positive | :positive or :both => 1
  :both     | :negative          => 1
  :both     | :positive          => 2
  :both     | :both              => 3
  _         | _                  => 0
}

// The first corner that's kept in a place.
table corner_in(follows: Corner, place: Int) -> Corner {
  _         | 0 => :neither
  :positive | _ => :positive
  _         | 1 => :negative
  _         | 2 => :positive
  _         | _ => :both
}

pub fn same<T: Owned>(take value: T) -> Corners<T> {
  Corners { follows: :neither, values: [value] }
}

pub fn Corners.at(self, corner: Corner) -> read T {
  claim never panics

  @values[place_of(@follows, corner)]
}

pub fn Corners.map<T, R>(self, f: fn(T) -> R) -> Corners<R> {
  Corners { follows: @follows, values: @values.map(f) }
}

// Combines two values at each corner.
pub fn Corners.zip<T, U, R>(self, other: Corners<U>, f: fn(T, U) -> R) -> Corners<R> {
  follows = @follows.union(other.follows)
  values = List.filled_by(place_of(follows, :both) + 1, place => {
    corner = corner_in(follows, place)
    f(@at(corner), other.at(corner))
  })

  Corners { follows, values }
}

fn Corner.union(self, other: Corner) -> Corner {
  if self is :neither { return other }
  if other is :neither or other == self { self } else { :both }
}
