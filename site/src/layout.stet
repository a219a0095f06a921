// What the screens share.
import drafts
import router
import widgets/dialog
import ../../src/account
import ./sign_in { SignInAgain }

// Goes around every screen.
pub view Layout(children: view()) {
  <title>"Family Notices"</title>
  if Server.session_ended { <SignInAgain/> }

  // An invisible screen keeps its typing and its scroll position.
  <div class.signed-out={Server.session_ended}>children()</div>
  <drafts.UnsavedDrafts/>
  <dialog.ConfirmDialog/>

  // The last title wins, and the screen's may be private.
  if Server.session_ended { <title>"Sign in again"</title> }
}

// Goes around the screens that need an account. Each of those draws its own <main>.
pub view Shell(children: view()) in Layout {
  live name = await Server.account.my_name()
  live is_editor = await Server.account.is_editor()
  live area = router.segments().first() else ""

  task live { await Server.follow_changes() }

  <div class="shell">
    <header>
      <a class="brand" href="/">"Family Notices"</a>
      <nav>
        <a href="/" aria-current={if @area == "" or @area == "notices" { "page" }}>
          "Your notices"
        </a>
        if @is_editor {
          <a href="/editions" aria-current={if @area == "editions" { "page" }}>
            "Editions"
          </a>
          <a href="/people" aria-current={if @area == "people" { "page" }}>
            "People"
          </a>
        }
      </nav>
      <div class="row">
        <a class="account" href="/account">{@name}</a>
        <button class="ghost small" on.click={Server.sign_out("/")}>"Sign out"</button>
      </div>
    </header>
    children()
  </div>
}

// These two are for a screen that's one narrow form, with an account or without.
pub view FormShell(children: view()) in Shell { <main class="flow narrow">children()</main> }
pub view FormLayout(children: view()) in Layout { <main class="flow narrow">children()</main> }

// An input and its label. If what's typed is refused, Stet puts the reason after the label, inside
// the div.
pub view Field(label: Str, ...input) {<div><label>{label} <input .../></label></div>}
