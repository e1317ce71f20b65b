// What the designer is looking at just now. None of it is saved.

// The question that's under the pointer or has the focus.
pub var spotlight: Size? = none

pub fn shine_on(at: Size?) { @spotlight = at }

// The household whose interview is open.
pub var home: Size? = none

pub fn visit(number: Size?) { @home = number }

// The question whose details are open.
pub var question: Size? = none

pub fn inspect(at: Size?) { @question = at }
