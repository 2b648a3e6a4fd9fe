// The three kinds of parcel.

pub table Kind | title: Str {
  plain        | "Plain"
  express      | "Express"
  crate        | "Crate"
}
