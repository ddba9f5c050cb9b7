// A chief's checklist for the next stage, and the button that moves the contest on.
import calls
import widgets/dialog
import ../../share/stage { Stage }
import ../../src/progress { Progress, Todo }
import ./notice { ChecklistItem }

data Step { button: Text, effect: Text }

fn step_from(stage: Stage) -> Step? {
  match stage {
    :preparing => Step {
      button: "Open the demonstration",
      effect: "Examiners can then mark it, and the maximum is fixed.",
    }
    :demonstration => Step {
      button: "Open the stations",
      effect: "Entries close, and the true mark, the panel, the stations and the examiners' and students' names are fixed.",
    }
    :stations => Step {
      button: "Release the results",
      effect: "Students then see their marks and places, and no mark can change.",
    }
    :released => none
  }
}

pub view ChiefOverview(id: Text) {
  live progress = Server.progress.of_contest(id)

  if @progress is some(progress) and step_from(progress.decision.stage) is some(step) {
    <Checklist id={id} progress={progress} step={step}/>
  }
}

view Checklist(id: Str, progress: Progress, step: Step) {
  live decision = calls.deciding_on(progress.decision)

  fn advance() {
    if await dialog.confirm(
      "{step.button}?",
      "{step.effect} This can't be undone.",
      accept: "Go ahead",
    ) {
      await Server.progress.advance(id, @decision.seen)
    }
  }

  <div class="card stack">
    <hgroup><h2>"Next: {step.button.lower_ascii()}"</h2><p>{step.effect}</p></hgroup>
    <ul class="checklist">
      for i, todo in progress.todos key i { <TodoItem id={id} todo={todo}/> }
    </ul>
    if progress.todos.all(todo => todo.is_done) {
      <div><button class="primary" on.click={await advance()}>{step.button}</button></div>
    }
  </div>
}

const max_names_shown = 8

view TodoItem(id: Str, todo: Todo) {
  live shown = min(todo.waiting_for.size, max_names_shown)

  <ChecklistItem text={todo.text} is_done={todo.is_done}>
    if @shown > 0 {
      <small class="muted">
        "Waiting for {todo.waiting_for[..@shown].join(", ")}"
        if todo.waiting_for.size > @shown { " and {todo.waiting_for.size - @shown} more" }
      </small>
    }
    if not todo.is_done {
      <a href="/contests/{id}/{todo.section.name}">"Go to {todo.section.label}"</a>
    }
  </ChecklistItem>
}
