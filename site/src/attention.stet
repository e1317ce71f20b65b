// What the designer is looking at just now. None of it is saved.

// The question that's under the pointer or has the focus.
pub var spotlight: Size? = none

pub fn shine_on(at: Size?) { @spotlight = at }
