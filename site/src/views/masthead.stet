import widgets/dialog
import ../address
import ../moves
import ../rules/night { last_seed, seed_from }
import ../save
import ../state
import ./per_night { PerNight }

pub view Masthead() {
  <header class="masthead">
    <h1 class.in-register={state.phase == :found}>"You Came In, and Then"</h1>
    <nav aria-label="Nights">
      <PerNight><NightPicker/></PerNight>
      <button class="quiet" on.click={address.visit_another()}>"Another night"</button>
      <button class="quiet" disabled={state.moves.is_empty()} on.click={confirm_forgetting()}>
        "Begin again"
      </button>
    </nav>
    if save.shows_damage {
      <p class="damage" role="alert">
        "Some of your saved game couldn’t be read, and has been left out."
      </p>
    }
    <dialog.ConfirmDialog/>
  </header>
}

view NightPicker() {
  var typed = "{address.seed}"
  live chosen = seed_from(@typed)

  <form on.submit={if @chosen is some(seed) { address.visit(seed) }}>
    <label class="label">"Night no." <input inputmode="numeric" value={edit @typed}/></label>
    if @chosen is none {
      <small role="alert">"Choose from 1 to {last_seed}."</small>
    } else if @chosen != address.seed {
      <button class="quiet">"Go"</button>
    }
  </form>
}

action confirm_forgetting() {
  skip if running

  seed = address.seed
  detail = "The doors will shut, your story and workings will be blank, and it will be 8:00. "
    + "The night itself stays the same."
  if await dialog.confirm("Forget night {seed}?", detail: detail, accept: "Forget it") {
    moves.forget(seed)
  }
}
