// The frame around the screens that need an account.
import avatar { Avatar }
import icons { Icon }
import router
import widgets/menus
import ../../src/account
import ../../src/tubs { Tub }
import ./layout { Layout }
import ./tub_parts { is_flagged, is_mine }

pub view Shell(children: view()) in Layout {
  live name = await Server.account.my_name()
  live is_lead = await Server.account.is_lead()
  live all_tubs = await Server.tubs.list()

  // This brings other people's loans and rule changes to every open screen.
  task live { await Server.follow_changes() }

  <div class="shell">
    <header>
      <a class="brand" href="/" aria-label="Sample Kit Library">
        <Icon name={icons.recycle}/><span>"Sample Kit Library"</span>
      </a>
      <Navigation all_tubs={@all_tubs} is_lead={@is_lead}/>
      <AccountMenu name={@name} is_lead={@is_lead}/>
    </header>
    <main class="flow">
      if not is_at("loans") { <HolderWarning all_tubs={@all_tubs}/> }
      children()
    </main>
  </div>
}

// `section` is the first segment of an address.
fn is_at(section: Str) -> Bool { (router.segments().first() else "") == section }

view Navigation(all_tubs: [Tub], is_lead: Bool) {
  <nav>
    <NavLink href="/" section=""><Icon name={icons.layout_grid}/>"Shelf"</NavLink>
    <NavLink href="/loans" section="loans" count={all_tubs.count(is_mine)}>
      <Icon name={icons.hand_helping}/>"My loans"
    </NavLink>
    if is_lead {
      <NavLink href="/cards" section="cards" count={all_tubs.count(is_flagged)}>
        <Icon name={icons.flag}/>"To fix"
      </NavLink>
    }
    <NavLink href="/rules" section="rules"><Icon name={icons.signpost}/>"Rules"</NavLink>
    <NavLink href="/history" section="history"><Icon name={icons.history}/>"History"</NavLink>
  </nav>
}

view NavLink(section: Str, children: view(), count: Int = 0, ...a) {
  <a aria-current={if is_at(section) { "page" }} ...>
    children()
    if count > 0 { <span class="count">"{count}"</span> }
  </a>
}

view AccountMenu(name: Str, is_lead: Bool) {
  <menus.Menu class="ghost" aria-label="Account menu">
    view label() {
      <Avatar name={name}/><span class="own-name">{name}</span>
    }
    <menus.MenuLink href="/account">"Your account"</menus.MenuLink>
    if is_lead { <menus.MenuLink href="/people">"People"</menus.MenuLink> }
    <menus.MenuItem on.click={Server.sign_out("/")}>"Sign out"</menus.MenuItem>
  </menus.Menu>
}

view HolderWarning(all_tubs: [Tub]) {
  live names = all_tubs.filter(tub => is_mine(tub) and is_flagged(tub)).map(tub => tub.details.name)

  if @names.is_empty() { return }
  <div class="alert warning" role="status">
    <Icon name={icons.flag}/>
    <p>
      "You're holding an out-of-date card in {@names.join(" and ")}. "
      <a href="/loans">"See the correction"</a>
    </p>
  </div>
}
