// What the player can't take back, and so may be asked about first.
import widgets/dialog
import ./dailies
import ./diary
import ./questions { Question }
import ./session

pub type Decision = bind | give_up | leave_for_now

// Every question is asked within this one action, so stopping it closes whichever is open.
pub action make(decision: Decision) {
  skip if running

  match decision {
    :bind => await bind()
    :give_up => await give_up()
    :leave_for_now => await leave_for_now()
  }
}

fn confirm(question: Question) -> Bool {
  await dialog.confirm(
    question.title,
    detail: question.detail,
    accept: question.accept,
    decline: question.decline,
    is_destructive: true,
  )
}

// A word with outlines waits, and the session comes back here when the last is filled.
fn bind() {
  if dailies.catch_up() { return }
  :ready(move) = copy session.game.mouth.draft else return
  if session.game.has_outlines() { return session.take_step(:wait_to_bind) }
  if questions.about_binding(session.game, move) is some(question) {
    is_sure = await confirm(question)
    if not is_sure or dailies.catch_up() { return }
  }

  session.cement()
}

fn give_up() {
  question = questions.about_giving_up(session.game, is_daily: session.daily is not none)
  if await confirm(question) { session.give_up() }
}

// Only a daily can be left, since it's all in the diary. But the title offers just today's.
fn leave_for_now() {
  date = session.daily?.date else return
  if date == diary.local_date() { return dailies.leave(date) }
  if await confirm(questions.about_leaving) { dailies.leave(date) }
}
