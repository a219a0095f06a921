// The server and the page can each be the first to find that an undo is for a plan that has
// been replaced.
pub const not_the_latest =
  "Another plan has been accepted since, and only the latest can be undone."
