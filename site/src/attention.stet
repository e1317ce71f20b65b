// What the designer is looking at just now. None of it is saved. Questions are held by code, since
// their places shift as the designer's own come and go.
import ./desk
import ./rules/own { OwnQuestion }

// The question that's under the pointer or has the focus.
var spotlit: Text? = none
pub live spotlight = place_of(@spotlit)

// A row's hold on the spotlight. A row that's removed never hears the pointer or the focus leave,
// so this lets go when its view does.
pub helper spot(code: Text) {
  pub fn enter() { @spotlit = code }

  pub fn leave() {
    if @spotlit == code { @spotlit = none }
  }

  task leave_with_the_row {
    _leaving = on_exit(() => leave())
    await sleep(forever)
  }
}

// The household whose interview is open.
pub var home: Size? = none

pub fn visit(number: Size?) { @home = number }

// The question whose details are open.
var inspected: Text? = none
pub live question = place_of(@inspected)

pub fn inspect(at: Size?) { @inspected = at.map(it => desk.code_of(it)) }

// Details that went with their question don't open again when it comes back.
task close_with_the_question {
  run while @inspected is not none and @question is none

  @inspected = none
}

fn place_of(code: Text?) -> Size? { desk.merged.find(try code) }

// The form for a question of the designer's own, which is open on a new one or to edit one.
pub type Subject = new | editing(OwnQuestion)

pub var writing: Subject? = none

pub fn write(what: Subject?) { @writing = what }

var open_forms = 0
pub live is_filling_in = @open_forms > 0

// Each form has one of these, and counts as being filled in for as long as it's drawn.
pub helper filling_in() {
  task count_the_form {
    @open_forms += 1
    _leaving = on_exit(() => @open_forms -= 1)
    await sleep(forever)
  }
}
