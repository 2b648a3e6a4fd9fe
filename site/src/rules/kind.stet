// The three kinds of parcel.
import ./ride { Load }

pub table Kind | title: Str | load: Load {
  plain        | "Plain"    | :light
  express      | "Express"  | :light
  crate        | "Crate"    | :heavy
}

claim every kind: Kind { (kind.load == :heavy) == (kind == :crate) }
