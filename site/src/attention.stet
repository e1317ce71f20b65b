// What the designer is looking at just now. None of it is saved.

// The question that's under the pointer or has the focus.
pub var spotlight: Size? = none

// A row's hold on the spotlight. A row that's removed never hears the pointer or the focus leave,
// so this lets go when its view does.
pub helper spot(at: Size) {
  pub fn enter() { @spotlight = at }

  pub fn leave() {
    if @spotlight == at { @spotlight = none }
  }

  task leave_with_the_row {
    _leaving = on_exit(() => leave())
    await sleep(forever)
  }
}

// The household whose interview is open.
pub var home: Size? = none

pub fn visit(number: Size?) { @home = number }

// The question whose details are open.
pub var question: Size? = none

pub fn inspect(at: Size?) { @question = at }

// Whether the form for a question of the designer's own is open.
pub var is_writing = false

pub fn start_writing() { @is_writing = true }

pub fn stop_writing() { @is_writing = false }
