// The three questions that are asked before years of play are lost. Each is true if the keeper
// agrees.
import router
import widgets/dialog
import ./keeping
import ./rules/destination { Destination }
import ./session
import ./words { not_kept }

const years_lost = "The years that you've played will be lost."

pub fn may_leave() -> Bool {
  await gives_up("Leave this valley?", "{not_kept} {years_lost}")
}

// The browser asks the same for Back, Forward and a reload.
task guard_unkept_game {
  run while keeping.has_years_to_lose

  await router.ask_before_leaving("Leave this valley? {not_kept} {years_lost}")
}

pub fn may_start_again() -> Bool { await gives_up("Start this valley again?", years_lost) }

fn gives_up(question: Str, detail: Str) -> Bool {
  session.pause()
  await dialog.confirm(question, detail: detail, accept: "Give it up", decline: "Stay")
}

// There's nothing to ask if no game is kept there.
pub fn may_replace_game(destination: Destination) -> Bool {
  if not keeping.has_game(destination) { return true }
  await dialog.confirm(
    "Replace your game in {destination.title()}?",
    detail: years_lost,
    accept: "Replace it",
    decline: "Keep mine",
  )
}
