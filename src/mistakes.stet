// What can be wrong with either file, in words for the teacher who wrote it.

// Why an entry can't be used.
pub data Problem { message: Text }

// A problem, with the line that it was found on.
pub data Mistake { line_number: Int, message: Text }
pub data Mistakes { all: List<Mistake> }
