// What the screens share.
import avatar { Avatar }
import icons { Icon }
import notices
import router
import widgets/toasts
import widgets/tooltips
import ../../src/account
import ../../src/catalog
import ./sign_in { SignInAgain }

// Goes around every screen.
pub view Layout(children: view()) {
  <title>"The Motion Curve Handbook"</title>
  if Server.session_ended { <SignInAgain/> }

  // An invisible screen keeps its typing and its scroll position.
  <div class.signed-out={Server.session_ended}>children()</div>

  // The last title wins, and the screen's may be private.
  if Server.session_ended { <title>"Sign in again"</title> }
}

// Goes around the screens that a visitor may open.
pub view Narrow(children: view()) in Layout { <main class="flow narrow">children()</main> }

// A link to the screen that's showing doesn't start it over, so To check keys its list by this.
pub var queue_reopenings = 0

// Goes around the screens that need an account.
pub view Shell(children: view()) in Layout {
  live name = await Server.account.my_name()
  live is_senior = await Server.account.is_senior()
  live to_check = await Server.catalog.count_to_check()

  task live { await Server.follow_changes() }

  <div class="shell">
    <header>
      <a class="brand" href="/" aria-label="Motion Curve Handbook">
        <Icon name={icons.spline}/><span class="brand-name">"Motion Curve Handbook"</span>
      </a>
      <nav>
        <NavLink href="/"><Icon name={icons.chart_scatter}/>"Compare"</NavLink>
        <NavLink href="/jobs"><Icon name={icons.folder}/>"My jobs"</NavLink>
        <NavLink href="/curves"><Icon name={icons.book_open}/>"Catalog"</NavLink>
        if @is_senior {
          <NavLink href="/checks" on.click={if is_showing("/checks") { @queue_reopenings += 1 }}>
            <Icon name={icons.badge_check}/>
            if @to_check > 0 { "To check ({@to_check})" } else { "To check" }
          </NavLink>
          <NavLink href="/people"><Icon name={icons.users}/>"People"</NavLink>
        }
      </nav>
      <div class="row">
        <a class="row account-link" href="/account" aria-label="Your account">
          <Avatar name={@name}/>
          <span class="account-name">{@name}</span>
        </a>
        <button
          class="ghost icon"
          aria-label="Sign out"
          data-tip="Sign out"
          on.click={Server.sign_out("/")}
        >
          <Icon name={icons.log_out}/>
        </button>
      </div>
    </header>
    <main class="flow">children()</main>
  </div>
  <toasts.ToastList/>
  <tooltips.Tooltips/>
}

view NavLink(href: Href, children: view(), ...a) {
  <a href={href} aria-current={if is_showing(href) { "page" }} ...>
    children()
  </a>
}

fn is_showing(section: Href) -> Bool { "/{router.segments().first() else ""}" == "{section}" }

// An input and its label. If what's typed is refused, Stet puts the reason after the label, inside
// the div.
pub view Field(label: Str, hint: Str = "", ...input) {
  <div class="field">
    <label>{label} <input .../></label>
    if not hint.is_empty() { <small class="muted">{hint}</small> }
  </div>
}

// An error in a field that's now hidden no longer matters. `part` is in each such field's name.
pub fn clear_errors(part: Str) {
  for notice in notices.all.filter(it => it.kind is :invalid | :blank) {
    if notice.field is some(name) and name.contains(part) { notice.choose(:dismiss) }
  }
}
