pub fn same<T: Equal>(a: T, b: T) -> Bool { a == b }

pub fn is_close(a: F64, b: F64) -> Bool { (a - b).abs() <= 0.001 }
