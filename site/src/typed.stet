import ../../share/direction

// Shows what a person typed in its own direction. In a flex row or a grid, put a <span> around the
// sentence that it's in, or it would be laid out apart from the rest.
pub view Typed(text: Str) { <bdi>{direction.contained(text)}</bdi> }
