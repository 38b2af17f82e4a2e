// Machines, jobs and supplies are known by their positions in lists.

// Every position in a list of this size, in order.
pub fn positions(size: Size) -> List<Size> { List.filled_by(size, at => Size(at)) }
