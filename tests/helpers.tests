pub fn same<T: Equal>(a: T, b: T) -> Bool { a == b }
