// Uses the page, and reads what it shows.
import test_tabs { BrowserTab, css }
import server/scenarios { checkpoint, wait }
import ./inbox { mailed_code }

pub fn sign_in_by_form(tab: BrowserTab, name: Str, password: Str) {
  tab.type("Email", "{name}@example.com")
  tab.type("Password", password)
  tab.click("Sign in")
}

pub fn join_by_form(tab: BrowserTab, name: Str) {
  tab.click("Create an account")
  tab.type("Email", "{name}@example.com")
  tab.type("Name", name)
  tab.type("Password", "a-password")
  since = checkpoint()
  tab.click("Join")
  tab.type("Code", mailed_code(name, since))
  tab.click("Join")
}

pub type Press = click | double_click | double_tap | enter

// Presses a button, and then pauses as someone would before they meant to press another.
pub fn press(tab: BrowserTab, button: Str, how: Press) {
  match how {
    :click => tab.click(button)
    :double_click => tab.double_click(button)
    :double_tap => {
      tab.tap(button)
      if tab.is_visible(button) { tab.tap(button) }
    }
    :enter => tab.press_in(button, "enter")
  }

  wait(1s)
}

pub fn spread(tab: BrowserTab, weekdays: [Str]) {
  for weekday in weekdays { tab.click("Every {weekday}") }
  tab.click("Spread")
}

pub fn rows(tab: BrowserTab, columns: Int) -> List<Text> {
  tab.texts(css("tbody td")).chunks(columns).map(row => row.join(" | "))
}
