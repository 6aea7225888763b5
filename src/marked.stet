// A figure, and whether it rests on a reading beyond the table.
pub data Marked<T> { value: T, is_estimate: Bool }
