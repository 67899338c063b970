// The failure for a mistake in any of the four files.

// The message says what's wrong, and in a CSV file, on which line.
pub data BadInput { message: Text }
