// Something that the user should hear about a plot, and the row of the page where it is.
pub data Problem { row: Size, message: Text }
