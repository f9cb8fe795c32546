pub fn same<T: Equal>(a: T, b: T) -> Bool { a == b }

pub fn is_close(a: F64, b: F64) -> Bool { (a - b).abs() <= 0.001 }

// What the words say beside two results that read the same.
pub const shown_alike: Str = " (unequal by your equality, though shown alike)"
