// Reading a page and pressing its buttons.
import test_tabs { BrowserTab, css }

// A browser may put a narrow space before "AM".
pub fn read(tab: BrowserTab, selector: Str) -> List<Text> {
  tab.texts(css(selector)).map(text => text.replace("\u{202f}", " "))
}

// The press reaches the server after whatever the test does next, as from a screen that's behind.
pub fn press_late(tab: BrowserTab, button: Str) {
  tab.set_network(:late_request(5s))
  tab.click(button)
}

pub fn sign_in_by_form(tab: BrowserTab, name: Str, password: Str) {
  tab.type("Email", "{name}@example.com")
  tab.type("Password", password)
  tab.click("Sign in")
}
