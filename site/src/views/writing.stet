// The form in which the designer writes or edits a question of their own.
import icons { Icon }
import widgets/dialog
import ../attention { Subject }
import ../desk
import ../keys
import ../rules/bank { Bank }
import ../rules/draft { Refusal }
import ../rules/own
import ../rules/question_form { Field, Problem, QuestionForm }
import ../rules/search
import ./refusal { Breaks, Refused }

fn form_for(subject: Subject) -> QuestionForm {
  match subject {
    :new => QuestionForm { topic: search.topics(desk.merged)[0] }
    :editing(question) => QuestionForm.showing(desk.merged, question)
  }
}

pub view Writing(subject: Subject) {
  var opened = form_for(subject)
  var typed = form_for(subject)
  var refusal: Refusal? = none
  live _filling_in = attention.filling_in()
  live id: Size? = if subject is :editing(question) { question.id } else { none }
  live others = desk.others(@id)

  // A field that was refused has its message for as long as it's wrong.
  live problems: List<Problem> = if @refusal is some(:bad_form(found)) {
    @typed.problems(@others).filter(problem => found.any(it => it.field == problem.field))
  } else {
    []
  }

  fn save() {
    if @id is some(id) { desk.rewrite(id, @opened, @typed) } else { desk.write(@typed) }
  }

  fn submit() {
    save() catch why {
      @refusal = why
      if why is :bad_form(found) { Window.focus(id_of(found[0].field)) }
      return
    }

    attention.write(none)
  }

  // A stray click outside mustn't throw away what was typed.
  <dialog.AlertDialog
    class="writing"
    aria-label="Your question"
    on.close={attention.write(none)}
    on.keydown={keys.press(event)}
  >
    <header>
      <hgroup>
        <h2>"A question of your own"</h2>
        <p>"It’s labelled as untested, since its figures rest on your guesses."</p>
      </hgroup>
    </header>
    <form on.submit={submit()}>
      <Fields typed={edit @typed} others={@others} problems={@problems}/>
      <fieldset class="kind">
        <legend>"Answers"</legend>
        <label>
          <input
            type="radio"
            name="kind"
            checked={not @typed.is_written}
            on.change={@typed.is_written = false}
          />
          "Choices"
        </label>
        <label>
          <input
            type="radio"
            name="kind"
            checked={@typed.is_written}
            on.change={@typed.is_written = true}
          />
          "A written answer"
        </label>
      </fieldset>
      if not @typed.is_written { <Choices typed={edit @typed} problems={@problems}/> }
      <footer>
        match @refusal {
          some(:breaks(filters)) => <Breaks
            filters={filters}
            why="It can’t be saved, since these conditions would lose their lead-in or a ticked choice, or come before their lead-in:"
          />
          some(
            :deleted
          ) => <Refused why="This question has been deleted, so your edit can’t be saved."/>
          else => {}
        }
        if subject is :new and desk.own_questions.size >= own.max_questions {
          <Refused why="You can have {own.max_questions} questions of your own. Delete one to write another."/>
        }
        <button type="button" on.click={attention.write(none)}>"Cancel"</button>
        <button class="primary">"Save"</button>
      </footer>
    </form>
  </dialog.AlertDialog>
}

view Fields(edit typed: QuestionForm, others: Bank, problems: List<Problem>) {
  <div class="fields">
    <Entry label="Title" field={:title} problems={problems} text={edit @typed.title} autofocus/>
    <Entry label="Wording" field={:wording} problems={problems} text={edit @typed.wording}/>
    <Entry
      label="Seconds to ask"
      field={:seconds}
      problems={problems}
      text={edit @typed.seconds}
      inputmode="numeric"
    />
    <div>
      <label>
        "Topic"
        <select id={id_of(:topic)} aria-describedby={message_id(:topic)} value={edit @typed.topic}>
          for name in search.topics(others) { <option value={name}>{name}</option> }
        </select>
      </label>
      <Message field={:topic} problems={problems}/>
    </div>
    <div>
      <label>
        "Place"
        <select id={id_of(:place)} aria-describedby={message_id(:place)} value={edit @typed.after}>
          for other in others.questions key other.code {
            <option value={other.code}>"After {other.title}"</option>
          }
          <option value="">"Last"</option>
        </select>
      </label>
      <Message field={:place} problems={problems}/>
    </div>
  </div>
}

view Choices(edit typed: QuestionForm, problems: List<Problem>) {
  <div
    id={id_of(:choices)}
    class="choices"
    role="group"
    aria-label="Its choices"
    aria-describedby={message_id(:choices)}
    tabindex="-1"
  >
    for i, row in @typed.rows {
      <div class="choice">
        <Entry
          label="Choice {i + 1}"
          field={:label(row.number)}
          problems={problems}
          text={edit @typed.rows[i].label}
        />
        <Entry
          label="Expected %"
          aria-label="Expected % for choice {i + 1}"
          field={:percent(row.number)}
          problems={problems}
          text={edit @typed.rows[i].percent}
          inputmode="numeric"
        />
        <button
          type="button"
          class="ghost icon"
          aria-label="Remove choice {i + 1}"
          on.click={@typed.rows.retain(it => it.number != row.number)}
        >
          <Icon name={icons.x}/>
        </button>
      </div>
    }
    <Message field={:choices} problems={problems}/>
    <button
      type="button"
      class="small"
      disabled={@typed.rows.size >= own.max_choices}
      on.click={@typed.add_row()}
    >
      <Icon name={icons.plus}/>"Add a choice"
    </button>
  </div>
}

view Entry(label: Str, field: Field, problems: List<Problem>, edit text: Text, ...input) {
  <div>
    <label>
      {label}
      <input
        id={id_of(field)}
        autocomplete="off"
        aria-invalid={problems.any(it => it.field == field)}
        aria-describedby={message_id(field)}
        value={edit @text}
        ...
      />
    </label>
    <Message field={field} problems={problems}/>
  </div>
}

view Message(field: Field, problems: List<Problem>) {
  problem = problems.first_where(it => it.field == field) else return

  <small id={message_id(field)} class="field-error">{problem.message}</small>
}

fn id_of(field: Field) -> HtmlName {
  match field {
    :title => "own-title"
    :wording => "own-wording"
    :topic => "own-topic"
    :seconds => "own-seconds"
    :place => "own-place"
    :choices => "own-choices"
    :label(row) => "own-label-{row}"
    :percent(row) => "own-percent-{row}"
  }
}

fn message_id(field: Field) -> HtmlName { "{id_of(field)}-problem" }
