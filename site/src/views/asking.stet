// The three things that can't be undone, and the question that comes before each.
import widgets/dialog
import ../bookshelf
import ../game
import ../keeping

// These are cases, and not handlers, so that app.stet can prove that each follows a yes.
pub type Request = start_afresh | throw_out(page: Int) | replace_kept_family

data Question { title: Text, detail: Text, accept: Text, decline: Text? = none }

fn Request.question(self) -> Question {
  match self {
    :start_afresh => Question {
      title: "Start afresh?",
      detail: "Blue never washes out, so this sends the family home and fetches an undyed one. "
        + "The ties and the mischief start over too. The album and its replays stay.",
      accept: "Fetch them",
    }
    :throw_out(page) => Question {
      title: "Throw out page {page}?",
      detail: "Its pictures go for good. The family and the other pages stay as they are.",
      accept: "Yes, throw it out",
      decline: "No, keep it",
    }
    :replace_kept_family => Question {
      title: "Replace the kept family with this one?",
      detail: "The kept one goes for good, though a newer version of this page might read it. "
        + "The album stays.",
      accept: "Yes, replace it",
      decline: "No, leave it",
    }
  }
}

fn carry_out(request: Request) {
  match request {
    :start_afresh => game.start_afresh()
    :throw_out(page) => {
      bookshelf.throw_out(page)
      Window.focus_match(".album [aria-selected=true]", 0)
    }
    :replace_kept_family => keeping.keep_this_one_instead()
  }
}

pub view AskingButton(request: Request, children: view()) {
  var is_asking = false

  // A task ends with its view, so the question goes when the button does. That happens if another
  // tab takes the family, or if the kept family can be read after all.
  task ask {
    run while @is_asking

    question = request.question()
    is_sure = await dialog.confirm(
      question.title,
      detail: question.detail,
      accept: question.accept,
      decline: question.decline,
    )
    @is_asking = false
    if is_sure { carry_out(request) }
  }

  <button on.click={@is_asking = true}>children()</button>
}
