// The small count in README.md, step by step. Change the two together.
import test_tabs { BrowserTab, css, open_tab }
import server/scenarios { Checkpoint, checkpoint, wait }
import ./account { sign_in_by_form }
import ./main { play }

const roster = """
  zone,name,email,job,spot
  Harbor,Ann,ann@example.com,counter
  Harbor,Cy,cy@example.com,decoy,Steps
  Harbor,Di,di@example.com,decoy,Pier
  """

fn accept_invitation(tab: BrowserTab, name: Str, since: Checkpoint) {
  wait(5s)
  mail = since.outgoing_calls("MAIL {name}@")
      .first_where(it => it.header("subject") == "You're invited")
    else panic("they weren't invited")
  tab.visit(mail.body.lines()[0].replace("https://app.example", ""))
  tab.type("Password", "a-password")
  tab.click("Set password")
  tab.click("Sign in with it")
  sign_in_by_form(tab, name, "a-password")
  tab.click("Winter count")
}

fn return_as_admin(tab: BrowserTab) {
  tab.click("Account menu")
  tab.click("Sign out")
  sign_in_by_form(tab, "admin", "a-password")
  tab.click("Winter count")
}

fn move_on(tab: BrowserTab, button: Str) {
  tab.click(button)
  tab.click("Yes, go ahead")
}

test "the count in README.md goes as it's shown" with scenarios, test_tabs {
  set_time_limit(2m)
  play(() => {
    (tab, since) = (open_tab("/"), checkpoint())
    sign_in_by_form(tab, "admin", "a-password")
    tab.click("Plan a count")
    tab.type("Name", "Winter count")
    tab.type("Night of", "2027-03-01")
    tab.click("Create count")
    tab.click("Roster")
    tab.type("Paste a roster", roster)
    tab.click("Preview")
    expect tab.is_visible("Preview: 1 new zone, 3 invitations, and 3 jobs")
    tab.click("Import")
    tab.click("Overview")
    move_on(tab, "Start the night")

    accept_invitation(tab, "ann", since)
    tab.type("People counted", "41")
    tab.click("Send total")
    return_as_admin(tab)
    move_on(tab, "Open the follow-up")

    accept_invitation(tab, "cy", since)
    tab.click("Yes, a team counted me")
    tab.click("Send my answer")
    return_as_admin(tab)
    move_on(tab, "Close the count")

    tab.click("Results")
    expect tab.is_visible("Final estimate")
    expect tab.texts(css(".figure-value")) == ["Low estimate 39", "High estimate 80"]
    expect tab.texts(css(".likely dl > div")) == ["Lowest likely 39", "Highest likely No figure"]
    expect tab.texts(css(".working dd"))
      == ["41", "− 2", "39", "÷ 2/2", "39", "41", "− 1", "40", "÷ 1/2", "80"]
    expect tab.is_visible("2 decoys")
  })
}
