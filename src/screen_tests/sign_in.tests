// What a visitor can do, which is only to sign in.
import test_tabs { css, open_tab }
import server/scenarios { anonymous, checkpoint, wait }
import ../account
import ../main { play }
import ../test_helpers/accounts { signed_in }

test "a visitor can't create an account, on the page or by the call" with scenarios, test_tabs {
  play(() => {
    (tab, since) = (open_tab("/"), checkpoint())
    expect tab.is_visible("No account yet? Ask your instructor for an invitation.")
    expect tab.texts(css("button, a")) == ["Sign in", "Forgot your password?"]

    for code in [none, some(Text("123456"))] {
      joining = Server.account.join("Zed", "zed@example.com", "a-password", code)
      expect anonymous().send(joining) fails e
        and e.kind is :forbidden
        and e.message == "You need an invitation to join."
    }

    wait(10m)
    expect since.outgoing_calls("MAIL").is_empty()
    expect signed_in("admin").open_tab("/people").texts(css(".people li small"))
      == ["admin@example.com · admin"]
    expect anonymous().send(Server.account.sign_in("zed@example.com", "a-password")) fails _
  })
}
