// The frames that the screens are drawn in.
import avatar { Avatar }
import calls
import icons { Icon }
import router
import widgets/dialog
import widgets/toasts
import ../../src/account
import ../../src/my_asks
import ../../src/my_bottles
import ./sign_in { SignInAgain }
import ./to_do

// Goes around every screen.
pub view Layout(children: view()) {
  <title>"The Wrong Shade Swap"</title>
  if Server.session_ended { <SignInAgain/> }

  // An invisible screen keeps its typing and its scroll position.
  <div class.signed-out={Server.session_ended}>children()</div>
  <dialog.ConfirmDialog/>
  <toasts.ToastList/>

  // The last title wins, and the screen's may be private.
  if Server.session_ended { <title>"Sign in again"</title> }
}

// Goes around the small forms that visitors use.
pub view Narrow(children: view()) in Layout { <main class="flow narrow">children()</main> }

// Goes around the screens that need an account.
pub view Shell(children: view()) in Layout {
  live name = await Server.account.my_name()
  live is_staff = await Server.account.is_staff()
  live bottles = await Server.my_bottles.list()
  live asks = await Server.my_asks.list()
  live section = router.segments().first() else ""

  task live { await Server.follow_changes() }

  <div class="shell">
    <header>
      <a class="brand" href="/" aria-label="Wrong Shade Swap">
        <Logo/><span>"Wrong Shade Swap"</span>
      </a>
      <nav aria-label="Main">
        <NavLink href="/" is_current={@section is "" | "bottles"}>
          <Icon name={icons.sparkles}/>"Shelf"
        </NavLink>
        <NavLink href="/my-shades" is_current={@section == "my-shades"}>
          <Icon name={icons.palette}/>"My shades"
        </NavLink>
        <NavLink href="/my-bottles" is_current={@section == "my-bottles"}>
          <IconWithCount name={icons.milk} count={@bottles.count(it => to_do.needs_owner(it))}/>
          "My bottles"
        </NavLink>
        <NavLink href="/my-asks" is_current={@section == "my-asks"}>
          <IconWithCount name={icons.ticket} count={@asks.count(it => to_do.needs_asker(it))}/>
          "My asks"
        </NavLink>
        if @is_staff {
          <NavLink href="/counter" is_current={@section is "counter" | "catalog" | "people"}>
            <Icon name={icons.store}/>"Staff"
          </NavLink>
        }
      </nav>
      <div class="row">
        <a href="/account" class="account" aria-label="Your account"><Avatar name={@name}/></a>
        <button class="ghost small" on.click={Server.sign_out("/")}>"Sign out"</button>
      </div>
    </header>
    <main class="flow">children()</main>
  </div>
}

// Goes around the staff's screens. The server refuses a customer's calls, whatever this shows.
pub view StaffArea(children: view()) in Shell {
  live is_staff = await Server.account.is_staff()
  live section = router.segments().first() else ""

  if @is_staff {
    <nav class="staff-nav" aria-label="Staff">
      <NavLink href="/counter" is_current={@section == "counter"}>"Counter"</NavLink>
      <NavLink href="/catalog" is_current={@section == "catalog"}>"Catalog"</NavLink>
      <NavLink href="/people" is_current={@section == "people"}>"People"</NavLink>
    </nav>
    children()
  } else {
    <h1>"This page is for the counter's staff."</h1>
  }
}

view NavLink(is_current: Bool, children: view(), ...a) {
  <a aria-current={if is_current { "page" }} ...>
    children()
  </a>
}

view IconWithCount(name: icons.Drawing, count: Int) {
  <span class="counted">
    <Icon name={name}/>
    if count > 0 {
      <span class="to-do" role="img" aria-label="{count} waiting for you in">"{count}"</span>
    }
  </span>
}

pub view Logo() {
  <svg class="logo" viewBox="0 0 44 24" aria-hidden="true">
    <circle cx="12" cy="12" r="11" fill="#ecc9a8"/>
    <circle cx="22" cy="12" r="11" fill="#bd855a"/>
    <circle cx="32" cy="12" r="11" fill="#6b4029"/>
  </svg>
}

// An input and its label. If what's typed is refused, Stet puts the reason after the label, inside
// the div.
pub view Field(label: Str, ...input) {<div><label>{label} <input .../></label></div>}
