import test_tabs { css, open_tab }
import server/scenarios
import ./main { play }
import ./helpers/accounts { invited, signed_in }
import ./helpers/browser { sign_in_by_form }
import ./helpers/plant { sample_plant }

test "signing in takes the right password, which its owner can change" with scenarios, test_tabs {
  play(() => {
    (_, tab) = (invited("ann"), open_tab("/"))
    sign_in_by_form(tab, "ann", "a-wrong-one")
    expect tab.is_visible("Those details don't match an account.")
    sign_in_by_form(tab, "ann", "a-password")
    tab.visit("/account")
    tab.type("Current password", "a-password")
    tab.type("New password", "another-password")
    tab.click("Change password")
    expect tab.is_visible("Your password has been changed.")
  })
}

test "the first lead gives themselves a name, but not a blank one" with scenarios, test_tabs {
  play(() => {
    lead = signed_in("lead")
    tab = lead.open_tab("/account")
    tab.type("Your name, as others see it", " ")
    tab.click("Change name")
    expect tab.is_visible("Enter a name of up to 100 characters.")
    tab.type("Your name, as others see it", "Dana Reyes")
    tab.click("Change name")
    expect lead.send(Server.account.my_name()) == "Dana Reyes"
  })
}

test "a trainer can't take someone else's name, and so borrow in it" with scenarios, test_tabs {
  play(() => {
    plant = sample_plant()
    tab = plant.amara.open_tab("/account")
    tab.type("Your name, as others see it", "Bruno Silva")
    tab.click("Change name")
    expect tab.has_text(css("main"), "Someone is already called Bruno Silva.")
    tab.visit("/")
    tab.click("Borrow Lunch rush")
    expect plant.lead.open_tab("/tubs/1").is_visible("With Amara Okafor")
  })
}
