// The brooms, and what sets each apart.

// `span` is how many of a rider's latest leans the broom can hold in mind as one pattern.
pub table Broom | title: Str | span: Size | first_stall: Int | temper: Str {
  clover        | "Clover"   | 0          | 1                | "a dozy hearth brush"
  thistle       | "Thistle"  | 1          | 2                | "a prickly yard broom"
  sorrel        | "Sorrel"   | 1          | 3                | "a gossip with split twigs"
  bramble       | "Bramble"  | 2          | 1                | "a tangle that bears grudges"
  nettle        | "Nettle"   | 3          | 3                | "a retired racer"
  hemlock       | "Hemlock"  | 4          | 2                | "older than the shed"
}

pub const longest_span: Size = Broom.all.map(broom => broom.span).max() else panic("no brooms")
