// Helpers for lists of any kind.

pub fn positions<T>(items: [T]) -> List<Size> { List.filled_by(items.size, at => Size(at)) }
