// The frame around the screens that need an account.
import icons { Icon }
import router
import widgets/dialog
import widgets/menus
import widgets/toasts
import ../../src/account { Me }
import ../../src/kitchen
import ./layout { Layout }

pub view Shell(children: view()) in Layout {
  live me = await Server.account.me()
  live about = await Server.kitchen.about()

  task live { await Server.follow_changes() }

  // Nothing is saved at midnight, so a screen that's left open wouldn't hear that the day has
  // turned.
  task follow_the_date {
    loop {
      await sleep(10m)
      Server.refresh()
    }
  }

  <div class="shell">
    <header>
      <a class="brand" href="/">
        <span class="emblem"><Icon name={icons.cooking_pot}/></span>
        <span>{@about.settings.name}</span>
      </a>
      <nav>
        <Destination section="" label="Needs" icon={icons.wheat}/>
        <Destination section="meals" label="Meals" icon={icons.calendar_days}/>
        <Destination section="pledges" label="My pledges" icon={icons.hand_heart}/>
        if @me.duties.has(:keep_store) {
          <Destination section="deliveries" label="Deliveries" icon={icons.package_open}/>
          <Destination section="store" label="Store" icon={icons.warehouse}/>
        }
      </nav>
      <AccountMenu me={@me}/>
    </header>
    <main class="flow">children()</main>
  </div>
  <dialog.ConfirmDialog/>
  <toasts.ToastList/>
}

view Destination(section: Str, label: Str, icon: icons.Drawing) {
  live is_current = (router.segments().first() else "") == section

  <a href="/{section}" aria-current={if @is_current { "page" }}>
    <Icon name={icon}/>{label}
  </a>
}

view AccountMenu(me: Me) {
  <menus.Menu aria-label="Menu" class="ghost account-menu">
    view label() {
      <span class="wide-only">{me.name}</span>
      <Icon name={icons.menu}/>
    }
    if me.duties.has(:plan_meals) {
      <menus.MenuLink href="/ingredients">"Ingredients"</menus.MenuLink>
      <menus.MenuLink href="/settings">"Kitchen settings"</menus.MenuLink>
      <menus.MenuLink href="/people">"People"</menus.MenuLink>
    }
    <menus.MenuLink href="/account">"Your account"</menus.MenuLink>
    <menus.MenuItem on.click={Server.sign_out("/")}>"Sign out"</menus.MenuItem>
  </menus.Menu>
}

// Stands in for a form that the server would refuse, when someone comes to it by its address.
pub view ForCoordinators(me: Me, children: view()) {
  if me.duties.has(:plan_meals) {
    children()
  } else {
    <p class="empty">"This screen is for kitchen coordinators."</p>
  }
}
