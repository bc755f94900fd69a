// A mistake in what the engineer supplied, in words for them.
pub data Problem { message: Text }
