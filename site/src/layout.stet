// What the screens share.
import drafts
import icons { Icon }
import router
import widgets/dialog
import widgets/tooltips
import ../../share/words
import ../../src/canal
import ../../src/register
import ./sign_in { SignInAgain }

// Goes around every screen.
pub view Layout(children: view()) {
  <title>"Canal turns"</title>
  if Server.session_ended { <SignInAgain/> }

  // An invisible screen keeps its typing and its scroll position.
  <div class.signed-out={Server.session_ended}>children()</div>
  <dialog.ConfirmDialog/>
  <tooltips.Tooltips/>

  // The last title wins, and the screen's may be private.
  if Server.session_ended { <title>"Sign in again"</title> }
}

// Goes around the screens that need an account.
pub view Shell(children: view()) in Layout {
  live overview = await Server.canal.overview()
  live open = await Server.register.open()
  live to_do = @open.count(it => it.needs_me)

  task live { await Server.follow_changes() }

  <div class="shell">
    <header>
      <a class="brand" href="/"><Icon name={icons.waves}/>{@overview.canal_name}</a>
      <nav>
        <a href="/" aria-current={current("")}><Icon name={icons.calendar_clock}/>"Turns"</a>
        if @overview.may_view and @overview.is_published {
          <a href="/applications" aria-current={current("applications")}>
            <Icon name={icons.scroll_text}/>
            "Applications"
            if @to_do > 0 { <span class="badge warning to-do">"{@to_do}"</span> }
          </a>
        }
        if @overview.is_officer and @overview.is_published {
          <a href="/farms" aria-current={current("farms")}><Icon name={icons.wheat}/>"Farms"</a>
        }
        if @overview.is_officer {
          <a href="/people" aria-current={current("people")}><Icon name={icons.users}/>"People"</a>
        }
      </nav>
      <div class="row">
        <a class="who" href="/account"><Icon name={icons.circle_user}/>{@overview.my_name}</a>
      </div>
    </header>
    <main class="flow">
      if @overview.is_officer_with_farm { <p class="alert screen-only">{words.only_a_farmer}</p> }
      children()
      <drafts.UnsavedDrafts/>
    </main>
  </div>
}

fn current(section: Str) -> Literal? {
  if (router.segments().first() else "") == section { "page" } else { none }
}

// Goes around the screens that a visitor can use.
pub view Doorway(children: view()) in Layout { <main class="flow narrow">children()</main> }

// An input and its label. If what's typed is refused, Stet puts the reason after the label, inside
// the div.
pub view Field(label: Str, ...input) {<div><label>{label} <input .../></label></div>}
